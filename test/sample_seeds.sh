#!/bin/sh
# A size, a seed and a number of samples always give the same puzzle, or are always refused.
# If a checksum here changes, those now give other puzzles: mend the code, and not the sum.
set -e

seeds="$(seq 0 19) 999999 18446744073709551615"

only_grids() { sed -n '/^A .* stone, from seed/,/^Band/p'; }

# The first number for each size is below the usual one for many of the seeds.
expect_checksum() {
  for seed in $seeds; do
    "$PROGRAM" --size "$1" --seed "$seed" --samples "$2" < /dev/null 2> /dev/null || test $? = 2
  done | only_grids > by_options
  for seed in $seeds; do printf 'hint\nnew %s %s samples %s\n' "$1" "$seed" "$2"; done |
    "$PROGRAM" > played
  sed '1,/^Type a line/d' played | only_grids > by_new
  cmp by_options by_new
  if [ "$(cksum < by_options)" != "$3" ]; then
    echo "The $1 puzzles with $2 samples have changed." >&2
    exit 1
  fi
}

expect_checksum small 5 '1570965321 6315'
expect_checksum small 15 '218556045 7734'
expect_checksum medium 6 '700497402 9200'
expect_checksum medium 30 '1408578375 13541'
expect_checksum large 8 '1493421303 16422'
expect_checksum large 40 '1916811801 22628'
