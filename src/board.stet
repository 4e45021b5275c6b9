// Draws the grid that the solver works on.
import ./grid { Cell, column_letter }
import ./puzzle { Marks, Puzzle }

pub data Highlights { pointed: Cell? = none, starred: List<Cell> = [] }

pub fn draw(puzzle: Puzzle, marks: Marks, highlights: Highlights = Highlights {}) -> Text {
  var letters = "  "
  for column in 0..puzzle.grid.width { letters += "  {column_letter(column)}" }

  var lines: List<Text> = [letters]
  for row in 0..puzzle.grid.height {
    var line = "{row + 1} ".pad_start(3)
    for column in 0..puzzle.grid.width {
      cell = Cell { column, row }
      line += highlights.frame(cell, symbol(puzzle, marks, cell))
    }

    lines.push(line.trim_end())
  }

  area = puzzle.area.with_noun("cell", "cells")
  left = puzzle.open_cells(marks).size
  lines.push("Band {puzzle.innermost} is the innermost, and covers {area}. {left} left to mark.")
  lines.join("\n")
}

fn Highlights.frame(self, cell: Cell, inside: Str) -> Text {
  (left, right) = if @pointed == cell { (">", "<") } else { (" ", " ") }
  if @starred.has(cell) { "{left}{inside}*" } else { "{left}{inside}{right}" }
}

fn symbol(puzzle: Puzzle, marks: Marks, cell: Cell) -> Text {
  if puzzle.band_sampled_at(cell) is some(band) { return "{band}" }
  match marks.get(cell) {
    some(:rock) => "#"
    some(:hollow) => "o"
    none => "."
  }
}
