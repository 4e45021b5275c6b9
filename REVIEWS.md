# Reviews

## 2027-01-07, after "Let me choose how many samples I get"
**No bug found.**

Tried:
- 771 random games of all sizes, from the fewest samples up to a full hollow, against a separate model
  of the rules. They covered the stone, the count and nesting of the samples, marks, `undo`, hints,
  `nudge`, `spots`, `why`'s chains and grids, and a refused `new` in the middle of a game.
- The search for the fewest samples on 60,000 more large stones, 40,000 medium and 200,000 small. The
  real deductions finished from every choice that it made, and it took at most 0.13 s. The slowest of
  those stones gave a puzzle or a refusal in under half a second.
- `why` on every cell of eight large puzzles, which took at most 0.13 s.
- Odd, huge, missing and repeated numbers, both in the options and after `new`.
- Control characters, a byte-order mark, a last line cut short, a line of 100,000 cells, 10,000 undos,
  a terminal, a closed input, a full output, and the program piped into itself.

For the owner to decide. NOTES.md allows each of these, but a player could mind:
1. **A refusal can overstate what a person needs.** `--seed 82 --samples 3` says that the stone "needs
   at least 5 samples to be solved without guessing". But the 1s at D3, E4 and F5 are enough. They leave
   seven spots for the six cells of band 3, and using F3 would leave the 1 at E4 no rock to touch. The
   limit is that of the program's five reasons, which the line doesn't say. It's rare: of small seeds
   0 to 259, only 82 has one answer from fewer samples than its limit.
2. **With no seed, a number that can be given may be refused.** In 40 runs each, `--size large` was
   refused 4 times with `--samples 5`, 26 times with 4, and 18 times with 160. `--samples 42` was refused
   all 40 times. Yet large seed 200149 can have 4, and small seed 69170 can have 42. The line doesn't
   say that asking again may work.
3. **`new` loses the game in play, without asking.** After `hollow d1` and `new`, `undo` says "There's
   nothing to undo." So a player who types `new large 7 samples 40` to get more help with that same
   stone loses every mark on it.

## 2027-01-07, a second look at the same program
**No bug found.**

Tried, where the review above didn't:
- Whether "needs at least N samples" is ever too high for the program's own five reasons. A separate
  search, with its own version of them, found no smaller choice on 1,000 small, 600 medium and 277
  large stones. It ran out of time on one more large stone.
- The plain slice of 2,000 stones, including the rock pocket of large seed 319. Each has every cell's
  band in its place and an unbroken rind, and fits in 80 columns.
- 8,370 `why`s on large stones with any number of samples, in games with scattered right and wrong
  marks. The slowest took 0.13 s, and the longest chain had 21 deductions.
- The time for a number with no seed, in 630 runs. None took two seconds. On large stones a few took
  1.1 s and one took 1.6 s, so there's less room than README.md's 0.7 s suggests.
- Likely slips in a line: `1,000`, words out of order, spaces in a rectangle or a diamond, a long dash,
  and Windows line ends. Also a huge diamond, and a huge number after `why`.
- At a terminal: being stopped and continued, the resize signal, non-blocking input and output, Ctrl-C
  and Ctrl-D.

For the owner to decide. The three points above still stand, and this adds to the first:
1. **On the larger sizes, a stone often has just one answer from fewer samples than its limit.** That's
   so for 101 of large seeds 0 to 399 and 40 of medium seeds 0 to 599, but only 2 of small seeds 0 to
   999. For example, `--size large --seed 42 --samples 5` is refused, as it needs at least 6. Yet the 1s
   at G4, J4, L5 and F9 and the 3 at L10 leave only one answer. A computer's search found these, so a
   person may well have to guess, and NOTES.md allows the refusal. Adding the simple argument that
   solves small seed 82, as a sixth reason, would lower the limit of only three of those 2,000 stones:
   small 82 and 575, and large 86. (That search ran out of time on one large stone.)
