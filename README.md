# Inside the Agate

A deduction puzzle for the terminal. Agate grew in bands inside a hollow in the rock. From a few
drilled samples, and the area of the innermost band, mark every cell as rock or hollow. The finished
puzzle prints as a striped slice of stone.

    stet build
    tmp/main                          # a small stone, chosen at random
    tmp/main --size medium --seed 7   # the sizes are small, medium and large
    tmp/main --size large --samples 40

The slice is in color on a terminal, unless NO_COLOR is set or TERM is `dumb`. `--color on` or `off`
overrides that.

## The rules
- A sample gives its cell's band: the exact number of steps (up, down, left or right) to the nearest
  rock.
- The hollow is one connected piece. Everything beyond the edge is rock.
- The bands follow the wall all the way in: every 1 is one step from a 2, every 2 from a 3, and so
  on up to the innermost band. You're told that band's number, and how many cells it covers.

## Playing
`tmp/main --seed 1` gives this grid:

        A  B  C  D  E  F  G  H
     1  .  .  .  .  .  .  .  .
     2  .  .  .  .  .  .  .  .
     3  .  .  2  .  .  .  1  .
     4  .  .  2  .  .  .  1  .
     5  .  .  .  .  .  .  .  1
     6  .  .  2  .  .  .  .  .
     7  .  .  .  1  .  .  .  .
     8  .  .  .  .  .  .  .  .
    Band 3 is the innermost, and covers 8 cells. 57 left to mark.

The 2 at C3 has to touch a 3. B3 and C2 are too near the edge, and C4 is a 2, so it's D3, and
everything within two steps of D3 is hollow. These lines mark that, ask for a hint, and finish:

    hollow d3+2
    hint
    hollow e3+2 c5+2 d5+2 e5+2 f5+2
    rock rest

`hollow`, `rock` and `clear` take cells (`c4`), rectangles (`a1-c2`), diamonds (`d3+2`) and `rest`.
`hint` explains one forced cell and marks it, and `spots` shows where the innermost band could still
lie. `help` lists the other commands, such as `undo`, `check`, `reveal` and `new`.

## Easier or harder
`--samples N`, or `new [SIZE] [SEED] samples N` during play, gives a puzzle with exactly N samples.
Only naming the seed keeps the stone, as in `new 1 samples 10`. And `new` drops your marks, even on the
same stone, and `undo` can't bring them back.

The small stone above usually has 7 samples, and can have from 6 up to all 36 of its hollow cells.
From the usual number up, one more keeps them all and adds one. Below it, they may be quite different.

Each stone needs some number of samples for the hints to solve it, by their five reasons, and can't have
fewer, even if you could reason it out from fewer. That's seldom more than three below its usual number,
and sometimes is that number. If you ask a seed for too few or too many, one line tells you its limit.

With no seed, the program chooses a stone that can have your number. A small one can have 2 to 40
samples, a medium one 3 to 80, and a large one 4 to 160. Every number in that range gives a puzzle, and
any other is refused. A named seed has its own limits, which may lie beyond those. Few large stones
suit the very ends of the range, so there you'll mostly get one of a hundred that are known to.

## When you're stuck
A deduction is one of a hint's five reasons, with every unmarked cell that it forces. `nudge` only
names the one that `hint` would use, and `hint all` marks all of its cells.

`why CELL` gives a chain of deductions that settles any cell, marked or not, and tells you if your
mark there is wrong. It starts from the samples and your right marks on other cells, and changes
nothing. On the fresh grid above, `why h4` begins:

    H4 is rock, by 2 deductions.
    1. Hollow: F3, E4, F4, D5, E5, F5, G5, E6, F6, G6, F7 (the way inward from the
    1 at H5)
    2. Rock: H4 (the wall of the 1 at G4)

Then it explains the last deduction as a hint would, on a grid of its own. `why h4 1` does that for
the first.

## How sure it is
**Proved**, for every size, seed and number of samples:
- Every sample is the exact number of steps to the nearest rock, and the area is the innermost
  band's true area.
- Each puzzle has exactly one answer under the three rules above.
- If you ask for a number of samples and get a puzzle, it has exactly that many, each in its own cell.
  Its stone is the one that the size and seed usually give.
- Any number from the usual one up to the whole hollow is accepted, and keeps the usual samples. That's
  proved of the step that picks a stone's samples. That your request reaches that step is only tested.
- With no seed, a number is refused exactly when it's outside its size's range. That a stone is then
  found for it is checked each time, as below.
- If `new` can't give you your number, your game and its undo don't change.
- The printed grid has each sample and each of your marks in its place, and under it the innermost
  band's number and area.
- Until the stone is solved there's always a hint, whatever marks you've made, and it's for a cell
  that didn't have its right mark yet. So hints alone always finish the grid.
- The cell that a hint marks is forced: no answer has it otherwise. One of the program's five
  reasons is true of it, and the grid that's printed with the hint points to that cell and stars
  just the cells of that reason.
- After a hint, every mark on the grid is right. It clears your wrong marks and keeps the others.
  `hint all` marks just the unmarked cells that its reason forces.
- In the chain that's found for `why`, each deduction's reason is true of the samples, your right
  marks on other cells and the deductions before it. No answer has its cells otherwise, and the last
  deduction settles your cell.
- No deduction in that chain is spare: without any one, the other reasons, taken in order, don't
  settle the cell. If one deduction will do, the chain has one, and if two will, it has at most two.
- A line that's read as `why` or `nudge` changes neither your marks nor what `undo` does.
- Marking changes just the cells that it's given, and never a sample. Undo restores the marks from
  before the last change or hint.
- A printed grid of your own marks ends with "Solved!" exactly when every cell has the right mark.

The proofs don't cover reading your options and lines, or writing to the terminal. They start from a
move, such as some cells to mark, and end at the text of a grid, or for `why` at its chain. Nor do they
rule out a crash or a hang, except in taking a hint. That's proved to end, and not to crash outside six
small helpers that do arithmetic on cells.

**Checked each time that a puzzle is made:** the hollow is one piece, its bands lead inward, and the
program's own deductions finish the grid. That last check is why a puzzle has one answer, and why the
hints never run out.
- For the usual samples, the program starts with one in every hollow cell, from which the deductions
  are proved to finish. It removes a sample only if they still do.
- For a number that you ask for, it picks the samples and then checks them. If that check failed, the
  program would crash, ending any game in play, and not give you a bad puzzle.
- With no seed, it tries a few stones and then two from its reserves, and would also crash if none could
  have your number. The tests check that every reserve suits its half of the range.

**Only tested:**
- A hint's words, including the cell, the mark and the steps that they give. The tests read printed
  hints on stones of every size, and check each statement, number and star against the grid that's
  printed with it.
- All that `why` prints: its opening, its outline, and each deduction's words and grid, which are
  read back in the same way. So is the name that `nudge` gives.
- That `why` picks the single deduction that hints prefer, and gives the same chain for the same marks.
- That `why` ends, in under a second. The slowest of 8,400 answers on 400 large stones took 0.2 s.
- That each option and line does what it asks for, and the replies, such as `check`'s count. Generated
  games on small stones are compared with a plain model of the rules.
- The grid's letters and row numbers, its count of cells left, and the reply to `spots`.
- That a size and a seed always give the same puzzle. 22 seeds of each size are pinned, with their
  usual samples and with two other numbers.
- That the usual number gives just the usual samples, and that one more keeps all of those before it.
- That a named seed refuses a number as too few only if the hints can't solve its stone from any choice
  of that many samples. The tests try every choice on some small stones.
- The opening line, the words and exit code of a refusal, and that the seeds chosen for a number vary.
- That the puzzle or the refusal comes within two seconds. On 60,000 large stones, finding the fewest
  samples took at most 0.11 s. The slowest whole answer that was timed took 0.4 s, or 0.9 s with no seed.
- That making a puzzle always comes to an end without a crash, and that the usual samples are few.
- The slice. In shades, each cell's band is checked, and in color, each pixel.
- That a dumb terminal gets no escape codes, unless you ask for color.

## The code
In src/, `stone` has the rules of the bands, `deduce` the deductions, and `generate` makes the
puzzles. `game`, `hint`, `command` and `session` play one, `chain` and `why` explain a cell, `board`
and `slice` draw the stone, and `main` reads and prints the lines.

`fewest` searches for a stone's fewest samples, with `trial`, a quick version of the deductions for a
known stone. Tests compare `trial` with `deduce`, so a change to one has to be made in both.
`reserves` lists seeds that suit the ends of each size's range of samples. After a change to those, or
to how a seed is chosen, also run slow/sample_ranges.sh.

Four files are only for the prover: `soundness` shows that the deductions are right, `progress` that
they never stall, `settling` that a chain has none spare, and `layout` says what a printed grid has
to show. The tests read replies as a solver does, with `screens.tests` and `reasons.tests`.
