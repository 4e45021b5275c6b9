#!/bin/sh
# Plays the built program, $PROGRAM.
set -e

# Hints alone solve a stone of each size. The largest has 272 cells.
for size in small medium large; do
  for seed in 0 18446744073709551615; do
    for hint in 'hint' 'hint all'; do
      yes "$hint" | head -n 272 | "$PROGRAM" --size "$size" --seed "$seed" > out
      test "$(grep -c '^Solved!' out)" = 1
      grep -q '███░░░' out
    done
  done
done

# Of the first 400 large stones, these took why the longest. Each has 20 seconds to make its stone and
# give 20 answers, so that a moment's delay on a busy machine doesn't fail the script.
for seed in 22 366 391; do
  yes 'why a1' | head -n 20 | timeout 20 "$PROGRAM" --size large --seed "$seed" > out
  test "$(grep -c '^A1 is rock, by [0-9]* deductions' out)" = 20
done

# Neither bytes that aren't text nor a very long line ends the game.
{
  printf 'rock \377\000\n'
  printf 'hollow'
  yes ' a1' | head -n 10000 | tr -d '\n'
  printf '\ncheck\n'
} | "$PROGRAM" --size large --seed 1 > out
grep -q "^I can't find" out
grep -q '^1 mark is wrong' out
