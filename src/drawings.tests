// Lets tests give their grids as pictures, with a word for each cell.
import ./grid { Cell, Grid }
import ./stone { Stone }

pub fn grid_of(picture: Str) -> Grid {
  rows = picture.lines()
  Grid { width: rows[0].words().count(), height: rows.size }
}

pub fn symbols_of(picture: Str) -> List<(Cell, Str)> {
  var symbols = List<(Cell, Str)>()
  for row, line in picture.lines() {
    for column, word in line.words().list() { symbols.push((Cell { column, row }, word)) }
  }

  symbols
}

// Every cell but # is hollow.
pub fn stone_of(innermost: Int, picture: Str) -> Stone? {
  hollow = symbols_of(picture).filter(((_, word)) => word != "#").map(((cell, _)) => cell)
  Stone.fill(grid_of(picture), innermost, Set.of(hollow))
}
