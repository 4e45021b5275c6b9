#!/bin/sh
# A size and a seed always give the same puzzle, since people pass seeds on to their friends.
# If a checksum here changes, those seeds now give other puzzles: mend the code, and not the sum.
set -e

seeds="$(seq 0 19) 999999 18446744073709551615"

only_grids() { sed -n '/^A .* stone, from seed/,/^Band/p'; }

# Each grid has to be the same by the options as by `new`, whatever was played before it.
expect_checksum() {
  for seed in $seeds; do "$PROGRAM" --size "$1" --seed "$seed" < /dev/null; done | only_grids > by_options
  for seed in $seeds; do printf 'hint\nnew %s %s\n' "$1" "$seed"; done | "$PROGRAM" > played
  sed '1,/^Type a line/d' played | only_grids > by_new
  cmp by_options by_new
  if [ "$(cksum < by_options)" != "$2" ]; then
    echo "The $1 puzzles have changed." >&2
    exit 1
  fi
}

expect_checksum small '3072579823 7360'
expect_checksum medium '2053750837 13167'
expect_checksum large '1088094627 22254'
