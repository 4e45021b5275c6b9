# Notes

## Open questions about the spec
None.

## Rules that must always hold
1. Every sample is the exact number of steps to the nearest rock, and the area that I'm told is the
   true area of the innermost band.
2. The hollow is one connected piece.
3. Every puzzle has just one answer, and I can reach it without guessing.
4. A hint never misleads me: the cell that it names is forced, for the reason that it gives.
5. While my marks are right and the grid is unfinished, there's always a hint.
6. I'm told that I've solved the puzzle exactly when every cell is marked correctly.
7. `why` never misleads me: each deduction follows, for the reason that it gives, from the samples,
   my right marks on other cells and the deductions before it, and the last one settles my cell.
8. No deduction in a chain is spare: leave any one out, and the other reasons, taken in order, no
   longer settle my cell.
9. `why` and `nudge` never change my marks, or what `undo` does.
10. A puzzle has exactly as many samples as I asked for, and that number never changes the stone.
11. A size and a seed always give the same puzzles and the same limits, with the usual samples or any
    number of them, in this version of the program and the next.
12. With no seed, only the size and the number decide whether I get a puzzle.
13. I get no escape codes on a terminal that says it's dumb, unless I ask for color.

## Other rules
### The stone
- The hollow may close around some rock, as it does at F11 in large seed 319.
- The innermost band may be in several pieces. Its area is their total.
- Cells that meet only at a corner aren't connected.
- Samples are drilled only in the hollow. They start out marked, and marking passes over them.

### Playing
- A cell, a rectangle or a diamond replaces the marks that it covers. `rest` replaces none.
- A line with any word that can't be read changes nothing. A blank line prints the grid again.
- Wrong marks are accepted silently until the grid is full.
- `reveal` leaves the marks as they are. A solved grid can still be changed.
- The game ends at `quit` or at the end of the input, with exit code 0.

### Hints
- `hint` names and clears all wrong marks before it explains its cell, and one `undo` takes all of that
  back. `hint all` does the same, with the same words.
- Hints prefer the five reasons in this order, and the samples in reading order: "the cells near the 2
  at C3", "the whole of band 3", "the wall of the 1 at G4" (then "the wall of E5", for a cell found to
  be innermost), "the way inward from the 1 at H5" and "the room for band 3".
- A wall needs only the cells at its exact distance to be marked, and not the nearer ones.
- If any marks are wrong, `nudge` prints only what `check` would. On a solved stone, it and `hint all`
  answer as `hint` does.

### Why
- `why` also works on a solved stone. It counts my wrong marks on other cells without naming them. A
  sample is only said to be hollow.
- If one deduction will do, `why` uses the one that hints prefer. Otherwise, if two will do, it uses
  two. A longer chain needn't be the shortest. The same stone, marks and cell give the same chain.
- Each entry of the outline lists the cells that it newly settles, in reading order, but the last lists
  only CELL.
- `why CELL N` prints deduction N as a hint about the first cell of its entry. Its grid has the chain's
  starting marks, all that the earlier deductions settled, and that cell. It never comes with the slice
  or "Solved!".
- `why` with anything but one cell on the grid, and perhaps a number within its chain, gets one line
  that says what's wrong.
- Each answer takes under a second on a large stone.

### Asking for a stone
- `new` keeps the size unless it's given one, and gives the usual samples unless it says `samples`.
- A number of samples is a whole number from 1. But with no seed, 0 and negative numbers are refused
  with the size's range, like any others outside it. A number that's too long for 64 bits counts as one
  that can't be read.
- If I ask for a number, the opening line ends "with 10 samples." or "with 1 sample." Asking for a
  seed's usual number gives its usual samples.
- A named seed refuses a low number just when no choice of that many samples lets the program's
  deductions finish.
- A number that can't be read or given gets one line that says why. After `new`, the game and its undo
  stay as they were. At the start, the line goes to standard error, with exit code 2 and no game.
- With no seed, twenty runs of one request give at least ten different seeds, and the seed in the
  opening line gives that same puzzle again.
- The puzzle or the refusal comes within two seconds on a large stone.
