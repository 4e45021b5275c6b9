import random
import ./answers { some_right_marks }
import ./drawings { marks_of, puzzle_of }
import ./generate { Specimen }
import ./request { StoneSize }

fn explained(innermost: Int, area: Int, picture: Str) -> Text? {
  find(puzzle_of(innermost, area, picture), marks_of(picture))?.explanation
}

const spot_rule = "Bands rise by at most one a step, so band 2 is at least 2 steps from any rock, "
  + "1 from a sample of 1, and so on."

expect explained(2, 1, ". . .\n. 2 .\n. . .")
  == "B1 is hollow. The nearest rock to the 2 at B2 is 2 steps away, and B1 is only 1 step away. "
    + "The same goes for 3 more cells."

expect explained(2, 2, "# o o #\no 2 o o\n# o o .")
  == "D3 is rock. Each starred cell has only hollow within 1 step, so it's in band 2, and they "
    + "make up its whole area of 2. Every hollow cell leads in to that band within 1 step, and D3 "
    + "is too far from it."

expect explained(2, 2, ". o . .\no 1 o .\n. . . .\n. . . .")
  == "B3 is rock. The 1 at B2 needs rock exactly 1 step away. Every cell at that distance but B3 "
    + "is hollow."

expect explained(2, 9, "# o o o #\no o o o o\no o o o o\no o o o o\n# o . o #")
  == "C5 is rock. C3 has only hollow within 1 step, and no band is deeper than 2, so it needs "
    + "rock exactly 2 steps away. Every cell at that distance but C5 is hollow."

expect explained(2, 1, ". 1 . .\n. . . .\n. . . .")
  == "A2 is hollow. Going inward from the 1 at B1, you reach band 2 in exactly 1 step. {spot_rule} "
    + "That leaves only B2 (*), and A2 is too near it to be rock. "
    + "The same goes for 3 more cells."

expect explained(2, 1, "# . . #\n. . . .\n# . . #")
  == "B2 is hollow. {spot_rule} That leaves 2 spots (*) for it. Rock at B2 would cut them to 0, "
    + "too few for its area of 1. The same goes for 1 more cell."

expect one_of(Cell { column: 1, row: 1 }.diamond(1)) == "B1, A2, B2, C2 or B3"

test "hints finish the grid, whichever right marks the solver made first" {
  seed = u64(each(0..5))
  specimen = Specimen(each(StoneSize.all), seed)
  var rng = random.new(seed)
  for share in [0.0, 0.2, 0.5, 0.9] {
    var marks = some_right_marks(specimen, specimen.puzzle.grid.cells(), share, share, edit rng)
    while find(specimen.puzzle, marks) is some(hint) {
      expect not marks.has(hint.cell)
      expect specimen.stone.bands.has(hint.cell) == (hint.mark == :hollow)
      marks[hint.cell] = hint.mark
    }

    expect specimen.puzzle.open_cells(marks).is_empty()
  }
}
