# Notes

## Open questions about the spec
- **Is "bands follow the wall inward" a rule that the solver may use?** It's taken as one: every
  hollow cell outside the innermost band touches a cell of the next band in. Without it, a sample
  pins at most one rock cell of the wall, so the samples can't be few. In trials on a 13 by 11 grid
  it took 20 to 30, most of them drilled into the rock along the outline. With it, it took 4 to 10.
  The puzzles depend on it: without it, each of 1,800 that were tried has a second answer.
- **Is the solver told which band is the innermost?** The spec gives only its area. The puzzle gives
  its number too, since those samples are removed first. None of 10,609 puzzles kept one.
- **May the hollow close around some rock?** The spec asks only for one piece, so it may. That's
  rare: 3 of 603 large stones, and no smaller one that was tried. In large seed 319, F11 is rock with
  hollow on all four sides. The alternative is to refuse such stones, which changes those seeds.

## Rules that must always hold
1. Every sample is the exact number of steps to the nearest rock, and the area that I'm told is the
   true area of the innermost band.
2. The hollow is one connected piece.
3. Every puzzle has just one answer, and I can reach it without guessing.
4. A hint never misleads me: the cell that it names is forced, for the reason that it gives.
5. While my marks are right and the grid is unfinished, there's always a hint.
6. I'm told that I've solved the puzzle exactly when every cell is marked correctly.

## Other rules
- The innermost band may be in several pieces. Its area is their total.
- Cells that meet only at a corner aren't connected.
- Samples are drilled only in the hollow. They start out marked, and marking passes over them.
- A cell, a rectangle or a diamond replaces the marks that it covers. `rest` replaces none.
- A line with any word that can't be read changes nothing. A blank line prints the grid again.
- Wrong marks are accepted silently until the grid is full. `check` counts them. `hint` names and
  clears them all before it explains its cell, and one `undo` takes all of that back.
- `reveal` prints the slice, and leaves the marks as they are. A solved grid can still be changed.
- `new` keeps the size unless it's given one. A size and a seed always give the same puzzle.
- `new` drops the game in play without asking, and `undo` doesn't bring it back.
- Nothing is saved. The game ends at `quit` or at the end of the input, with exit code 0.
