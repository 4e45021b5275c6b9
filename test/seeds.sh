#!/bin/sh
# A size, a seed and a number of samples always give the same puzzle, or are always refused, since
# people pass seeds on to their friends.
# If a checksum here changes, those now give other puzzles: mend the code, and not the sum.
set -e

seeds="$(seq 0 19) 999999 18446744073709551615"

only_grids() { sed -n '/^A .* stone, from seed/,/^Band/p'; }

# Only a chosen number of samples may be refused.
start() {
  if [ "$3" = usual ]; then
    "$PROGRAM" --size "$1" --seed "$2"
  else
    "$PROGRAM" --size "$1" --seed "$2" --samples "$3" 2> /dev/null || test $? = 2
  fi
}

# Each grid has to be the same by the options as by `new`, whatever was played before it.
expect_checksum() {
  if [ "$2" = usual ]; then ending=; else ending=" samples $2"; fi
  for seed in $seeds; do start "$1" "$seed" "$2" < /dev/null; done | only_grids > by_options
  for seed in $seeds; do printf 'hint\nnew %s %s%s\n' "$1" "$seed" "$ending"; done |
    "$PROGRAM" > played
  sed '1,/^Type a line/d' played | only_grids > by_new
  cmp by_options by_new
  if [ "$(cksum < by_options)" != "$3" ]; then
    echo "The $1 puzzles with $2 samples have changed." >&2
    exit 1
  fi
}

# The lower number for each size is below the usual one for many of the seeds.
expect_checksum small usual '3072579823 7360'
expect_checksum small 5 '1570965321 6315'
expect_checksum small 15 '218556045 7734'
expect_checksum medium usual '2053750837 13167'
expect_checksum medium 6 '700497402 9200'
expect_checksum medium 30 '1408578375 13541'
expect_checksum large usual '1088094627 22254'
expect_checksum large 8 '1493421303 16422'
expect_checksum large 40 '1916811801 22628'
