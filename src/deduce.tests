import random
import ./drawings { marks_of, puzzle_of }
import ./generate { Specimen }

fn deduced(innermost: Int, area: Int, picture: Str) -> Text {
  deduction = next(puzzle_of(innermost, area, picture), marks_of(picture)) else return "nothing"
  described(deduction)
}

fn described(deduction: Deduction) -> Text {
  reason = "{deduction.reason}"
  names = deduction.cells.map(cell => cell.name()).join(" ")
  "{reason.cut('(').0}: {deduction.mark.name} {names}"
}

test "cells nearer to a sample than its rock are hollow" {
  expect deduced(2, 1, ". . .\n. 2 .\n. . .") == "near_sample: hollow B1 A2 C2 B3"
}

test "once the innermost band is complete, the rest is rock" {
  expect deduced(2, 1, ". o .\no 2 o\n. o .") == "area_complete: rock A1 C1 A3 C3"
}

test "the last place for a sample's nearest rock is rock" {
  expect deduced(2, 2, ". o . .\no 1 o .\n. . . .\n. . . .") == "last_wall: rock B3"
}

test "a sample's nearest rock may be beyond the edge" {
  expect deduced(1, 2, "o 1 .") == "area_complete: rock C1"
  expect deduced(1, 3, "o 1 .") == "area_needs_room: hollow C1"
}

test "cells around every spot that a sample could lead to are hollow" {
  expect deduced(2, 1, ". 1 . .\n. . . .\n. . . .") == "on_way_inward: hollow A2 B2 C2 B3"
}

test "a cell is hollow if rock there would leave no room for the area" {
  expect deduced(2, 1, "# . . #\n. . . .\n# . . #") == "area_needs_room: hollow B2 C2"
}

test "the deductions don't guess between two answers" {
  expect deduced(2, 1, "# . . #\n. o o .\n# . . #") == "nothing"
  expect not can_finish(puzzle_of(2, 1, ". . . .\n. . . .\n. . . ."))
  expect can_finish(puzzle_of(2, 1, ". 1 . .\n. . . .\n. . . ."))
}

test "a wall needs only the cells at its own distance, and not the nearer ones" {
  picture = ". . o . .\n. o . o .\no . 2 . o\n. o . o .\n. . . . ."
  made = all(puzzle_of(2, 5, picture), marks_of(picture)).map(described)
  expect made[..2] == ["near_sample: hollow C2 B3 D3 C4", "last_wall: rock C5"]
}

test "the first of all the deductions is the next, and each of them is right" (seed: u64) {
  specimen = Specimen(:small, seed)
  var marks = specimen.puzzle.first_marks(), rng = random.new(seed)
  loop {
    made = all(specimen.puzzle, marks)
    expect made.first() == next(specimen.puzzle, marks)
    for deduction in made {
      expect deduction.cells.all(
        cell => specimen.stone.bands.has(cell) == (deduction.mark == :hollow)
      )
    }

    chosen = rng.choice(made) else break
    marks[chosen.cells[rng.below(chosen.cells.size)]] = chosen.mark
  }
}
