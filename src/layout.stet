// What a printed board has to show, and where. This is all for the prover, and none of it runs.
part of board

// A wider number would push the rest of its row out of line.
pub spec fn has_one_digit_samples(puzzle: Puzzle) -> Bool {
  every sample in puzzle.samples { 1 <= sample.band <= 9 }
}

// The text has a line for the letters, one for each row, and one that gives the innermost band.
pub spec fn shows(text: [u8], puzzle: Puzzle, marks: Marks, highlights: Highlights) -> Bool {
  any lines: List<Text> {
    text == lines.join("\n")
      and lines.size == puzzle.grid.height + 2
      and (every row in 0..puzzle.grid.height {
        shows_row(lines[row + 1], puzzle, marks, highlights, row)
      })
      and lines[lines.size - 1].starts_with(
        "Band {puzzle.innermost} is the innermost, and covers {puzzle.area.with_commas()} cell"
      )
  }
}

spec fn shows_row(
  line: [u8],
  puzzle: Puzzle,
  marks: Marks,
  highlights: Highlights,
  row: Int,
) -> Bool {
  every column in 0..puzzle.grid.width {
    shows_cell(line, puzzle, marks, highlights, Cell { column, row })
  }
}

// A row's number takes three characters, and so does each cell, with its symbol in the middle.
spec fn shows_cell(
  line: [u8],
  puzzle: Puzzle,
  marks: Marks,
  highlights: Highlights,
  cell: Cell,
) -> Bool {
  at = 4 + 3 * cell.column
  0 < at < line.size
    and stands_for(line[at], puzzle, marks, cell)
    and (line[at - 1] == '>') == (highlights.pointed == cell)
    and (at + 1 < line.size and line[at + 1] == '*') == highlights.starred.has(cell)
}

spec fn stands_for(symbol: u8, puzzle: Puzzle, marks: Marks, cell: Cell) -> Bool {
  if any sample in puzzle.samples { sample.cell == cell } {
    return any sample in puzzle.samples { sample.cell == cell and symbol - '0' == sample.band }
  }

  match marks.get(cell) {
    some(:rock) => symbol == '#'
    some(:hollow) => symbol == 'o'
    none => symbol == '.'
  }
}
