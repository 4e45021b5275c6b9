// Gives tests all or part of a stone's answer, as marks or as samples.
import random
import ./drilling { fully_drilled }
import ./generate { Specimen }
import ./grid { Cell }
import ./growth { stone_from }
import ./puzzle { Mark, Marks, Puzzle }
import ./request { StoneSize }
import ./stone { Stone }

pub fn answer_of(stone: Stone) -> Marks {
  Map.of(
    stone.grid.cells(),
    cell => (cell, if stone.bands.has(cell) { Mark.hollow } else { Mark.rock }),
  )
}

// Returns the marks that the puzzle starts with, and right ones on some of these cells, each by the
// chance that's given for its kind.
pub fn some_right_marks(
  specimen: Specimen,
  cells: [Cell],
  hollow_chance: F64,
  rock_chance: F64,
  edit rng: random.Rng,
) -> Marks {
  answer = answer_of(specimen.stone)
  var marks = specimen.puzzle.first_marks()
  for cell in cells {
    chance = if answer[cell] == :hollow { hollow_chance } else { rock_chance }
    if rng.chance(chance) { marks[cell] = answer[cell] }
  }

  marks
}

// The puzzle that has a sample in every hollow cell.
pub fn full_puzzle(size: StoneSize, seed: u64) -> Puzzle { fully_drilled(stone_from(size, seed).0) }
