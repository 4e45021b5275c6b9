#!/bin/sh
# Tries the built program, $PROGRAM, at the largest size and seed.
set -e

"$PROGRAM" --size large --seed 18446744073709551615 < /dev/null > out
grep -q 'Band 5 is the innermost' out
