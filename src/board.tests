import random
import ./drawings { marks_of, puzzle_of }
import ./grid { Grid, Side }
import ./puzzle { Mark, Sample }
import ./screens { Screen, read_screen }

test "the board shows samples, marks and the area" {
  picture = "# o .\n. 2 .\n. . ."
  expect draw(puzzle_of(2, 1, picture), marks_of(picture)) == """
        A  B  C
     1  #  o  .
     2  .  2  .
     3  .  .  .
    Band 2 is the innermost, and covers 1 cell. 6 left to mark.
    """
}

test "highlights keep the columns in line" {
  highlights = Highlights {
    pointed: Cell { column: 0, row: 0 },
    starred: [Cell { column: 1, row: 0 }],
  }

  expect draw(puzzle_of(1, 1, "o . ."), marks_of("o . ."), highlights).lines()[1] == " 1 >o< .* ."
}

test "any board reads back as the clues, marks and highlights that it was given" (
  width: Side,
  height: Side,
  seed: u64,
) {
  var rng = random.new(seed), samples = List<Sample>(), marks = Map<Cell, Mark>()
  var starred = List<Cell>(), left = 0
  grid = Grid { width, height }
  for cell in grid.cells() {
    match rng.below(4) {
      0 => left += 1
      1 => marks[cell] = :rock
      2 => marks[cell] = :hollow
      else => {
        samples.push(Sample { cell, band: rng.between(1, 9) })
        marks[cell] = :hollow
      }
    }

    if rng.chance(0.3) { starred.push(cell) }
  }

  pointed = Cell { column: rng.below(width), row: rng.below(height) }
  puzzle = Puzzle { grid, innermost: rng.between(1, 9), area: rng.between(1, 676), samples }
  expect read_screen(draw(puzzle, marks, Highlights { pointed, starred }))
    == Screen { above: "", puzzle, marks, starred, pointed: [pointed], left, below: "" }
}
