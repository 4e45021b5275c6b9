#!/bin/sh
# With no seed, each end of each size's range gives a puzzle every time, from a variety of seeds.
# This takes about a minute, so it's run by hand, after `stet build`.
set -e

PROGRAM=$(realpath "${PROGRAM:-tmp/main}")
folder=$(mktemp -d)
trap 'rm -r "$folder"' EXIT
cd "$folder"

expect_puzzles() {
  : > seeds
  for _ in $(seq 20); do
    "$PROGRAM" --size "$1" --samples "$2" < /dev/null > chosen
    test "$(grep '^[ 1][0-9] ' chosen | cut -c 3- | grep -o '[1-5]' | wc -l)" = "$2"
    seed=$(sed -n "s/^A $1 stone, from seed \([0-9]*\), with $2 samples\.$/\1/p" chosen)
    echo "$seed" >> seeds

    # The seed gives that same puzzle again, and the hints solve it.
    yes 'hint all' | head -n 272 | "$PROGRAM" --size "$1" --seed "$seed" --samples "$2" > named
    head -n "$(wc -l < chosen)" named | cmp - chosen
    grep -q '^Solved!' named
  done

  test "$(sort -u seeds | wc -l)" -ge 10
}

expect_puzzles small 2
expect_puzzles small 40
expect_puzzles medium 3
expect_puzzles medium 80
expect_puzzles large 4
expect_puzzles large 160
