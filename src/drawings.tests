// Lets tests give their grids as pictures, with a word for each cell.
import ./grid { Cell, Grid }
import ./puzzle { Mark, Marks, Puzzle, Sample }
import ./stone { Stone }

pub fn grid_of(picture: Str) -> Grid {
  rows = picture.lines()
  Grid { width: rows[0].words().count(), height: rows.size }
}

pub fn symbols_of(picture: Str) -> List<(Cell, Str)> {
  var symbols = List<(Cell, Str)>()
  for row, line in picture.lines() {
    for column, word in line.words().list() { symbols.push((Cell { column, row }, word)) }
  }

  symbols
}

// Every cell but # is hollow.
pub fn stone_of(innermost: Int, picture: Str) -> Stone? {
  hollow = symbols_of(picture).filter(((_, word)) => word != "#").map(((cell, _)) => cell)
  Stone.fill(grid_of(picture), innermost, Set.of(hollow))
}

// Each number is a sample.
pub fn puzzle_of(innermost: Int, area: Int, picture: Str) -> Puzzle {
  samples = symbols_of(picture)
    .filter_map(((cell, word)) => word.to_int().map(band => Sample { cell, band }))
  Puzzle { grid: grid_of(picture), innermost, area, samples }
}

// A dot is open, # is rock, and anything else is hollow.
pub fn marks_of(picture: Str) -> Marks {
  var marks = Map<Cell, Mark>()
  for (cell, word) in symbols_of(picture) {
    if word != "." {
      marks[cell] = if word == "#" { :rock } else { :hollow }
    }
  }

  marks
}
