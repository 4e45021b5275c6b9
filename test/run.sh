#!/bin/sh
# Plays the built program, $PROGRAM.
set -e

# Hints alone solve a stone of each size. The largest has 272 cells.
yes hint | head -n 272 > hints
for size in small medium large; do
  for seed in 0 18446744073709551615; do
    "$PROGRAM" --size "$size" --seed "$seed" < hints > out
    test "$(grep -c '^Solved!' out)" = 1
    grep -q '███░░░' out
  done
done

# Neither bytes that aren't text nor a very long line ends the game.
{
  printf 'rock \377\000\n'
  printf 'hollow'
  yes ' a1' | head -n 10000 | tr -d '\n'
  printf '\ncheck\n'
} | "$PROGRAM" --size large --seed 1 > out
grep -q "^I can't find" out
grep -q '^1 mark is wrong' out
