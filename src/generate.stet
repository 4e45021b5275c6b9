// Grows a stone from a seed, and leaves only the samples that its puzzle needs.
part reserves

import random
import ./deduce
import ./fewest
import ./grid { Cell, Grid }
import ./puzzle { Puzzle, Sample, is_answer }
import ./request { Request, StoneSize }
import ./stone { Stone }

type SampleCount = Int where it >= 1

// Why a puzzle can't have the number of samples that was asked for.
pub data Refusal { message: Text }

// A puzzle and its answer.
pub type Specimen {
  pub readonly size: StoneSize,
  pub readonly seed: u64,
  pub readonly sample_count: SampleCount? = none,  // This is none unless a number was asked for.
  pub readonly puzzle: Puzzle,
  pub readonly stone: Stone,
}
  claim is_of_size(@stone, @size)
  claim @puzzle.grid == @stone.grid and @puzzle.innermost == @stone.innermost
  claim is_answer(@puzzle, @stone.bands)
  claim deduce.has_at_most_one_answer(@puzzle)
  claim deduce.never_stalls(@puzzle)
  claim if @sample_count is some(count) { has_exactly(@puzzle.samples, count) }

// No two of the samples share a cell, so the grid shows them all.
pub spec fn has_exactly(samples: [Sample], count: Int) -> Bool {
  samples.size == count and samples.all_distinct(sample => sample.cell)
}

pub spec fn is_of_size(stone: Stone, size: StoneSize) -> Bool {
  stone.grid == Grid { width: size.width, height: size.height } and stone.innermost == size.bands
}

// The numbers of samples that can be had without naming a seed.
spec fn is_offered(size: StoneSize, count: Int) -> Bool {
  match size {
    :small => 2 <= count <= 40
    :medium => 3 <= count <= 80
    :large => 4 <= count <= 160
  }
}

pub fn Specimen.new(size: StoneSize, seed: u64) -> Specimen {
  claim result.size == size and result.seed == seed
  claim result.sample_count is none and deduce.can_finish(result.puzzle)

  var rng = random.new(seed)
  stone = grow(size, edit rng)
  Specimen { size, seed, puzzle: drill(stone, edit rng), stone }
}

// Returns the stone that's asked for. If the request has no seed, it chooses one, starting from the
// random seed.
pub fn cut(request: Request, random_seed: u64) -> Specimen {
  claim if succeeds {
    result.size == request.size
      and result.seed == (request.seed else result.seed)
      and result.sample_count == request.sample_count
  }

  // The number of samples never changes the stone.
  claim if succeeds {
    identical(result.stone, Specimen(request.size, result.seed).stone)
  }

  claim if request.sample_count is none {
    succeeds and identical(result, Specimen(request.size, request.seed else random_seed))
  }

  // With no seed, only the size and the number decide whether there's a puzzle.
  claim if request.seed is none and request.sample_count is some(count) {
    succeeds == is_offered(request.size, count)
  }

  Request { size, seed, sample_count } = request
  count = sample_count else return Specimen(size, seed else random_seed)
  if seed is some(named) { return Specimen(size, named).with_samples(count) }
  if count < size.least or count > size.most {
    fail Refusal {
      message: "With no seed, a {size.name} stone can have {size.least} to {size.most} samples.",
    }
  }

  chosen = Specimen(size, suitable_seed(size, count, random_seed))
  chosen.with_samples(count) catch _ { panic("the stone was chosen to suit this number") }
}

// Returns the first seed from the random one on whose stone can have this many samples, or else a
// reserve.
fn suitable_seed(size: StoneSize, count: SampleCount, random_seed: u64) -> u64 {
  nearby = List.filled_by(size.tries, later => random_seed +% u64(later))
  for seed in nearby + reserve_seeds(size, random_seed) {
    var rng = random.new(seed)
    full = fully_drilled(grow(size, edit rng))
    if count <= full.samples.size and fewest.samples(full).size <= count { return seed }
  }

  panic("the reserves cover the size's whole range")
}

fn Specimen.with_samples(self, count: Int) -> Specimen {
  claim if succeeds {
    identical(result.stone, @stone)
      and result.size == @size
      and result.seed == @seed
      and result.sample_count == count
  }

  // From the usual number up to the whole hollow, it's never refused, and keeps the usual samples.
  claim if @puzzle.samples.size
      <= count
      <= @stone.grid.cells().count(cell => @stone.bands.has(cell)) {
    succeeds
  }

  claim if succeeds and count >= @puzzle.samples.size {
    every sample in @puzzle.samples { result.puzzle.samples.has(sample) }
  }

  name = "The {@size.name} stone from seed {@seed}"
  full = fully_drilled(@stone)
  most = full.samples.size
  if count > most {
    fail Refusal { message: "{name} has only {most} hollow cells to take samples from." }
  }

  // None of the usual samples is spare, but another choice may do with fewer.
  needed: List<Sample> = if count >= @puzzle.samples.size {
    @puzzle.samples
  } else {
    fewest.samples(full)
  }

  if count < needed.size {
    fail Refusal {
      message: "{name} needs at least {needed.size} samples for the hints to solve it.",
    }
  }

  puzzle = Puzzle { ..full, samples: topped_up(needed, full.samples, count, @seed) }
  if not deduce.can_finish(puzzle) { panic("more samples never stall the deductions") }
  Specimen { ..self, sample_count: count, puzzle }
}

// Adds others to the needed samples, in an order that's the same for every count, and returns them
// in reading order.
fn topped_up(needed: [Sample], all: [Sample], count: Int, seed: u64) -> List<Sample> {
  proved require all.all_distinct(sample => sample.cell) and needed.size <= count <= all.size
  claim has_exactly(result, count)
  claim every sample in result { all.has(sample) }
  claim every sample in needed {
    if all.has(sample) { result.has(sample) }
  }

  kept = all.filter(sample => needed.has(sample))
  var others = all.filter(sample => not needed.has(sample)), rng = random.stream(seed, 1)
  prove others.all_distinct(sample => sample.cell) and kept.all_distinct(sample => sample.cell)
  rng.shuffle(edit others)

  var samples = kept + others[..count - kept.size]
  prove samples.all_distinct(sample => sample.cell)
  samples.sort_by(sample => (sample.cell.row, sample.cell.column))
  samples
}

// The hollow starts as the diamond around one innermost cell. It grows by the diamonds around cells
// nearby, until it takes up about half of the grid or the attempts run out.
fn grow(size: StoneSize, edit rng: random.Rng) -> Stone {
  claim is_of_size(result, size)

  cell_count = size.width * size.height
  goal = cell_count * rng.between(45, 58) / 100
  reach = size.bands - 1

  middle = middle_of(size, rng.below(2), rng.below(2))
  var centers: List<Cell> = [middle]
  var stone = first_diamond(size, middle)
  for _ in 0..4 * cell_count {
    if stone.bands.size >= goal { break }
    nearby = centers[rng.below(centers.size)].diamond(2)
    center = nearby[rng.below(nearby.size)]
    if centers.has(center) { continue }

    hollow = Set.of(stone.bands.keys() + center.diamond(reach))
    stone = Stone.fill(stone.grid, size.bands, hollow) else continue
    centers.push(center)
  }

  stone
}

// A side of even length has two middle cells, and a lean of 1 picks the earlier one.
type Lean = Int where 0 <= it <= 1

fn middle_of(size: StoneSize, left: Lean, up: Lean) -> Cell {
  Cell { column: (size.width - left) / 2, row: (size.height - up) / 2 }
}

fn first_diamond(size: StoneSize, middle: Cell) -> Stone {
  claim is_of_size(result, size)

  grid = Grid { width: size.width, height: size.height }
  Stone.fill(grid, size.bands, Set.of(middle.diamond(size.bands - 1)))
    else panic("every size has room for one diamond")
}

// Starts with a sample in every hollow cell, and removes each one that the deductions can spare.
fn drill(stone: Stone, edit rng: random.Rng) -> Puzzle {
  claim result.grid == stone.grid and result.innermost == stone.innermost
  claim is_answer(result, stone.bands)
  claim deduce.can_finish(result)
  claim deduce.has_at_most_one_answer(result) and deduce.never_stalls(result)

  var puzzle = fully_drilled(stone)
  if not deduce.can_finish(puzzle) {
    prove false  // This step proves that the panic can't be reached.
    panic("with every sample, only rock is left to mark")
  }

  // Samples of the innermost band give the most away, so they're the first to go.
  var order = copy puzzle.samples
  rng.shuffle(edit order)
  order.sort_by(sample => sample.band != stone.innermost)

  for spare in order {
    thinner = Puzzle { ..puzzle, samples: puzzle.samples.filter(sample => sample != spare) }
    if deduce.can_finish(thinner) { puzzle = thinner }
  }

  puzzle
}

fn fully_drilled(stone: Stone) -> Puzzle {
  claim is_answer(result, stone.bands) and deduce.is_fully_drilled(result, stone.bands)
  claim has_exactly(result.samples, stone.grid.cells().count(cell => stone.bands.has(cell)))

  samples =
    stone.grid.cells().filter_map(cell => stone.bands.get(cell).map(band => Sample { cell, band }))
  Puzzle { grid: stone.grid, innermost: stone.innermost, area: stone.innermost_area(), samples }
}
