#!/bin/sh
# A number of samples gets its puzzle or its refusal within two seconds, and why stays quick.
set -e

# Of the first 60,000 large stones, the first three took longest to find their fewest samples, and
# the last to grow. Each has 20 seconds for 10 puzzles or refusals, as has a choice among stones.
for seed in 25016 40085 42378 10511; do
  for count in 1 6 7 8 9 10 11 60 140 272; do echo "new large $seed samples $count"; done |
    timeout 20 "$PROGRAM" > out
  test "$(grep -c "^A large stone, from seed $seed, with\|^The large stone from seed $seed " out)" = 10
done

# These numbers mostly take the whole search, and then a reserve, which still has to vary.
for count in 4 5 160; do
  yes "new large samples $count" | head -n 10 | timeout 20 "$PROGRAM" > out
  test "$(grep -c "^A large stone, from seed [0-9]*, with $count samples" out)" = 10
  test "$(grep '^A large stone' out | sort -u | wc -l)" -ge 5
done

# Many samples give why the most deductions to look through.
yes 'why a1' | head -n 20 | timeout 20 "$PROGRAM" --size large --seed 366 --samples 100 > out
test "$(grep -c '^A1 is rock, by [0-9]* deductions' out)" = 20
