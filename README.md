# Inside the Agate

This is a deduction puzzle for the terminal. Agate grew in bands inside a hollow in the rock. From a few
drilled samples, and the area of the innermost band, you mark every cell as rock or hollow. You never
have to guess, and the finished puzzle prints as a striped slice of stone.

    stet build
    tmp/main                          # a small stone, chosen at random
    tmp/main --size medium --seed 7   # the sizes are small, medium and large

A seed is a stone's number. The same size and seed always give the same puzzle, so you can pass one on.

## The rules
- A sample gives its cell's band: the exact number of steps (up, down, left or right) to the nearest
  rock.
- The hollow is one connected piece. Everything beyond the edge is rock.
- The bands follow the wall all the way in: every 1 is one step from a 2, every 2 from a 3, and so
  on up to the innermost band. You're told that band's number, and how many cells it covers.

## Playing a stone
Run `tmp/main --seed 1`. It prints the rules, and then this grid:

        A  B  C  D  E  F  G  H
     1  .  .  .  .  .  .  .  .
     2  .  .  .  .  .  .  .  .
     3  .  .  2  .  .  .  1  .
     4  .  .  2  .  .  .  1  .
     5  .  .  .  .  .  .  .  1
     6  .  .  2  .  .  .  .  .
     7  .  .  .  1  .  .  .  .
     8  .  .  .  .  .  .  .  .
    Band 3 is the innermost, and covers 8 cells. 57 left to mark.

The 2 at C3 has to touch a 3. B3 and C2 are too near the edge, and C4 is a 2, so the 3 is at D3, and
everything within two steps of D3 is hollow. Type `hollow d3+2` to mark those cells, which then show
as `o`. Now type `hint`, and the program explains one more cell and marks it:

    B4 is hollow. The nearest rock to the 2 at C4 is 2 steps away, and B4 is only 1
    step away. The same goes for 1 more cell.

You can reason out the rest in the same way. These two lines mark it all, and the program then prints
the slice and says "Solved!":

    hollow e3+2 c5+2 d5+2 e5+2 f5+2
    rock rest

Type `new` for another stone, or `quit` to leave. Nothing is saved. `new` drops your marks without
asking, even on the same stone, and `undo` can't bring them back.

The commands `hollow`, `rock` and `clear` take cells (`c4`), rectangles (`a1-c2`), diamonds (`d3+2`) and
`rest`, which is every unmarked cell. `undo` takes back a change, and `help` lists all of the commands.

The slice is in color on a terminal, unless NO_COLOR is set or TERM is `dumb`. You can override that
with `--color on` or `--color off`.

## When you're stuck
Hints use five kinds of reason. A deduction is one such reason, with every unmarked cell that it forces.
- `check` counts your wrong marks.
- `spots` shows where the innermost band could still lie.
- `nudge` only names the deduction that `hint` would use, and `hint all` marks all of its cells.
- `why CELL` gives a chain of deductions that settles any cell, marked or not, and tells you if your
  mark there is wrong. It starts from the samples and your right marks on other cells.
- `reveal` shows the finished slice.

On the fresh grid above, `why h4` begins:

    H4 is rock, by 2 deductions.
    1. Hollow: F3, E4, F4, D5, E5, F5, G5, E6, F6, G6, F7 (the way inward from the
    1 at H5)
    2. Rock: H4 (the wall of the 1 at G4)

Then it explains the last deduction as a hint would, on a grid of its own, just as `why h4 2` does.
`why h4 1` explains the first.

## Easier or harder
You can choose how many samples you get, with `--samples 10` or, during play, `new samples 10`. The
program then picks a stone that can have that number: 2 to 40 for a small one, 3 to 80 for a medium one,
and 4 to 160 for a large one. It refuses any other number. Few large stones suit the very ends of the
range, so there you'll meet repeats.

To stay on one stone, name its seed, as in `new 1 samples 10`. The stone above usually has 7 samples,
and can have from 6 up to all 36 of its hollow cells. From the usual number up, one more keeps them all
and adds one. Below it, they may be quite different.

A named seed has its own limits, which may lie beyond those ranges, and a refusal tells you the limit.
The lower one is the fewest samples for the hints to solve it, even if you could do with fewer.

## How sure it is
These things are **proved**, for every size, seed and number of samples:
- Every sample and the innermost band's area are true, and the puzzle has exactly one answer.
- If you ask for a number of samples and get a puzzle, it has exactly that many, on the seed's usual
  stone. With no seed, you're refused just when the number is outside the range. A refusal leaves your
  game as it was.
- Until the stone is solved there's always a hint. Its cell is forced, one of the five reasons is true
  of it, and it leaves every mark right.
- Each deduction in the chain that's found for `why` is true, none could be left out, and the last
  settles your cell. `why` and `nudge` change nothing.
- Marking changes just the cells that it's given, and never a sample. `undo` restores the marks from
  before the last change.
- Your grid shows each sample and mark in its place, and ends with "Solved!" exactly when every cell
  is right.

The proofs don't cover reading what you type or writing to the terminal, and they don't rule out a crash
or a hang.

The program **checks each puzzle as it makes it**: the hollow has to be one piece, its bands have to
lead inward, and the hints have to solve it. The proofs of one answer and of always having a hint rest
on that check. If it couldn't make a good puzzle, it would crash and not give you a bad one.

These things are **only tested**:
- The words of hints and nudges, and all that `why` prints. Tests read them back and check each
  statement against the grid.
- That each option and command does what it says. Generated games on small stones are compared with a
  plain model of the rules.
- That a seed always gives the same puzzle, and that one more sample keeps the others.
- That a stone can be found for every number in the range, and that a seed's lower limit is really the
  fewest.
- The grid's labels and its count of cells left, the slice, and when color is used.
- That a puzzle comes within two seconds, and an answer to `why` within one.

## The code
NOTES.md has the finer rules. The code is in src/:

| Files | What they do |
|-|-|
| `grid`, `stone`, `puzzle` | They define the cells, the bands and the clues. |
| `deduce` | It makes the deductions. Read `meanings` first, for what each reason says. |
| `request`, `generate` | They turn a request into a puzzle, using `growth`, `drilling` and `seed_search`. |
| `fewest`, `trial` | They find a stone's fewest samples. `trial` is a quick copy of `deduce`, and has to change with it. |
| `game`, `hint`, `chain` | They keep the marks, and explain cells. |
| `main`, `command`, `session`, `why` | They read the lines and reply. |
| `board`, `slice` | They draw the grid and the stone. |
| `meanings`, `soundness`, `progress`, `mentions`, `settling`, `layout` | These are only for the prover. |

Examples of each command are in `session.tests` and `why.tests`. `doubts.tests` checks the words of
hints and `why`, and `model.tests` plays the generated games.

After a change, run `stet prove --thorough` and `stet test --thorough --scripts`. If you changed
`seed_search` or its `reserves`, also run `stet build` and then slow/sample_ranges.sh.
