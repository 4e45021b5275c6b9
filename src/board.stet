// Draws the grid that the solver works on.
part layout

import ./grid { Cell, column_letter }
import ./puzzle { Marks, Puzzle }

pub data Highlights { pointed: Cell? = none, starred: List<Cell> = [] }

pub fn draw(puzzle: Puzzle, marks: Marks, highlights: Highlights = Highlights {}) -> Text {
  claim if has_one_digit_samples(puzzle) { shows(result, puzzle, marks, highlights) }
  claim result.ends_with(" left to mark.")

  var letters = "  "
  for column in 0..puzzle.grid.width { letters += "  {column_letter(column)}" }

  var lines: List<Text> = [letters]
  for row in 0..puzzle.grid.height {
    invariant lines.size == row + 1
    invariant if has_one_digit_samples(puzzle) {
      every done in 0..row { shows_row(lines[done + 1], puzzle, marks, highlights, done) }
    }

    lines.push(draw_row(puzzle, marks, highlights, row))
  }

  area = puzzle.area.with_noun("cell", "cells")
  left = puzzle.open_cells(marks).size
  lines.push("Band {puzzle.innermost} is the innermost, and covers {area}. {left} left to mark.")
  lines.join("\n")
}

fn draw_row(puzzle: Puzzle, marks: Marks, highlights: Highlights, row: Int) -> Text {
  require 0 <= row < puzzle.grid.height
  claim if has_one_digit_samples(puzzle) { shows_row(result, puzzle, marks, highlights, row) }

  var line = "{row + 1} ".pad_start(3)
  for column in 0..puzzle.grid.width {
    invariant if has_one_digit_samples(puzzle) {
      line.size == 3 + 3 * column and every done in 0..column {
        shows_cell(line, puzzle, marks, highlights, Cell { column: done, row })
      }
    }

    cell = Cell { column, row }
    line += highlights.frame(cell, symbol(puzzle, marks, cell))
  }

  line.trim_end()
}

fn Highlights.frame(self, cell: Cell, inside: Str) -> Text {
  (left, right) = if @pointed == cell { (">", "<") } else { (" ", " ") }
  if @starred.has(cell) { "{left}{inside}*" } else { "{left}{inside}{right}" }
}

fn symbol(puzzle: Puzzle, marks: Marks, cell: Cell) -> Text {
  claim if has_one_digit_samples(puzzle) {
    result.size == 1 and stands_for(result[0], puzzle, marks, cell)
  }

  if puzzle.band_sampled_at(cell) is some(band) { return "{band}" }
  match marks.get(cell) {
    some(:rock) => "#"
    some(:hollow) => "o"
    none => "."
  }
}
