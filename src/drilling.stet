// Chooses which of a stone's hollow cells get samples.
import random
import ./deduce
import ./fewest
import ./puzzle { Puzzle, Sample, is_answer }
import ./stone { Stone }

// The limit of a stone that a number of samples lies beyond.
pub type Limit = at_least(Int) | at_most(Int)

// No two of the samples share a cell, so the grid shows them all.
pub spec fn has_exactly(samples: [Sample], count: Int) -> Bool {
  samples.size == count and samples.all_distinct(sample => sample.cell)
}

pub fn fully_drilled(stone: Stone) -> Puzzle {
  claim is_answer(result, stone.bands) and deduce.is_fully_drilled(result, stone.bands)
  claim has_exactly(result.samples, stone.grid.cells().count(cell => stone.bands.has(cell)))

  samples =
    stone.grid.cells().filter_map(cell => stone.bands.get(cell).map(band => Sample { cell, band }))
  Puzzle { grid: stone.grid, innermost: stone.innermost, area: stone.innermost_area(), samples }
}

// Starts with a sample in every hollow cell, and removes each one that the deductions can spare.
pub fn drill(stone: Stone, edit rng: random.Rng) -> Puzzle {
  claim result.grid == stone.grid and result.innermost == stone.innermost
  claim is_answer(result, stone.bands)
  claim deduce.can_finish(result)
  claim deduce.has_at_most_one_answer(result) and deduce.never_stalls(result)

  var puzzle = fully_drilled(stone)
  if not deduce.can_finish(puzzle) {
    prove false  // This step proves that the panic can't be reached.
    panic("with every sample, only rock is left to mark")
  }

  // Samples of the innermost band give the most away, so they're the first to go.
  var order = copy puzzle.samples
  rng.shuffle(edit order)
  order.sort_by(sample => sample.band != stone.innermost)

  for spare in order {
    thinner = Puzzle { ..puzzle, samples: puzzle.samples.filter(sample => sample != spare) }
    if deduce.can_finish(thinner) { puzzle = thinner }
  }

  puzzle
}

// Returns the fewest samples of a fully drilled puzzle, or fails if it can't have this many.
pub fn fewest_for(full: Puzzle, count: Int) -> List<Sample> {
  if count > full.samples.size { fail Limit.at_most(full.samples.size) }
  needed = fewest.samples(full)
  if count < needed.size { fail Limit.at_least(needed.size) }
  needed
}

pub fn can_have(stone: Stone, count: Int) -> Bool {
  _ = fewest_for(fully_drilled(stone), count) catch _ { return false }
  true
}

// Adds others to the needed samples, in an order that's the same for every count, and returns them
// in reading order.
pub fn topped_up(needed: [Sample], all: [Sample], count: Int, seed: u64) -> List<Sample> {
  proved require all.all_distinct(sample => sample.cell) and needed.size <= count <= all.size
  claim has_exactly(result, count)
  claim every sample in result { all.has(sample) }
  claim every sample in needed {
    if all.has(sample) { result.has(sample) }
  }

  kept = all.filter(sample => needed.has(sample))
  var others = all.filter(sample => not needed.has(sample)), rng = random.stream(seed, 1)
  prove others.all_distinct(sample => sample.cell) and kept.all_distinct(sample => sample.cell)
  rng.shuffle(edit others)

  var samples = kept + others[..count - kept.size]
  prove samples.all_distinct(sample => sample.cell)
  samples.sort_by(sample => (sample.cell.row, sample.cell.column))
  samples
}
