# Inside the Agate

A deduction puzzle for the terminal. Agate grew in bands inside a hollow in the rock. From a few
drilled samples, and the area of the innermost band, mark every cell as rock or hollow. The finished
puzzle prints as a striped slice of stone.

    stet build
    tmp/main                          # a small stone, chosen at random
    tmp/main --size medium --seed 7   # the sizes are small, medium and large

The slice is in color on a terminal, unless NO_COLOR is set. `--color on` or `off` overrides that.

## The rules
- A sample gives its cell's band: the exact number of steps (up, down, left or right) to the nearest
  rock.
- The hollow is one connected piece. Everything beyond the edge is rock.
- The bands follow the wall all the way in: every 1 is one step from a 2, every 2 from a 3, and so
  on up to the innermost band. You're told that band's number, and how many cells it covers.

## Playing
`tmp/main --seed 1` gives this grid:

        A  B  C  D  E  F  G  H
     1  .  .  .  .  .  .  .  .
     2  .  .  .  .  .  .  .  .
     3  .  .  2  .  .  .  1  .
     4  .  .  2  .  .  .  1  .
     5  .  .  .  .  .  .  .  1
     6  .  .  2  .  .  .  .  .
     7  .  .  .  1  .  .  .  .
     8  .  .  .  .  .  .  .  .
    Band 3 is the innermost, and covers 8 cells. 57 left to mark.

The 2 at C3 has to touch a 3. B3 and C2 are too near the edge, and C4 is a 2, so it's D3, and
everything within two steps of D3 is hollow. These lines mark that, ask for a hint, and finish:

    hollow d3+2
    hint
    hollow e3+2 c5+2 d5+2 e5+2 f5+2
    rock rest

`hollow`, `rock` and `clear` take cells (`c4`), rectangles (`a1-c2`), diamonds (`d3+2`) and `rest`.
`hint` explains one forced cell and marks it, and `spots` shows where the innermost band could still
lie. `help` lists the other commands, such as `undo`, `check`, `reveal` and `new`.

## How sure it is
**Proved**, for every size and seed:
- Every sample is the exact number of steps to the nearest rock, and the area is the innermost
  band's true area.
- Each puzzle has exactly one answer under the three rules above.
- The printed grid has each sample and each of your marks in its place, and under it the innermost
  band's number and area.
- Until the stone is solved there's always a hint, whatever marks you've made, and it's for a cell
  that didn't have its right mark yet. So hints alone always finish the grid.
- The cell that a hint marks is forced: no answer has it otherwise. One of the program's five
  reasons is true of it, and the grid that's printed with the hint points to that cell and stars
  just the cells of that reason.
- After a hint, every mark on the grid is right. It clears your wrong marks and keeps the others.
- Marking changes just the cells that it's given, and never a sample. Undo restores the marks from
  before the last change or hint.
- A printed grid ends with "Solved!" exactly when every cell has the right mark.

The proofs start from a move, such as an undo or some cells to mark, and not from the line that you
typed. They end at the text of a grid, and not at the terminal. And they're about the calls that
return. Only taking a hint is also proved to end, and not to panic outside six small helpers that do
arithmetic on cells.

**Checked each time that a stone is made**, by checks that it's proved to have passed: the hollow is
one piece, its bands lead inward, and the program's own deductions finish the grid. A sample is
removed only if they still do. They're proved to finish it while every sample is still there.

**Only tested:**
- A hint's words, including the cell, the mark and the steps that they give. The tests read printed
  hints on stones of every size, and check each statement, number and star against the grid that's
  printed with it.
- That each line makes the move that it asks for, and the replies, such as `check`'s count. Generated
  games on small stones are compared with a plain model of the rules.
- The grid's letters and row numbers, its count of cells left, and the reply to `spots`.
- That a size and a seed always give the same puzzle. 22 seeds of each size are pinned.
- That making a stone always comes to an end without a panic, and that it leaves few samples.
- The slice. In shades, each cell's band is checked, and in color, each pixel.

## The code
In src/, `stone` has the rules of the bands, `deduce` the deductions, and `generate` makes the
puzzles. `game`, `hint`, `command` and `session` play one, `board` and `slice` draw it, and `main`
reads and prints the lines.

Three files are only for the prover: `soundness` shows that the deductions are right, `progress` that
they never stall, and `layout` says what a printed grid has to show. The tests read replies as a
solver does, with `screens.tests` and `reasons.tests`.
