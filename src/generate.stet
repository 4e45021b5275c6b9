// Turns a request into a puzzle and its answer, or else refuses it.
import ./deduce
import ./drilling { Limit, can_have, drill, fewest_for, fully_drilled, has_exactly, topped_up }
import ./growth { is_of_size, stone_from }
import ./puzzle { Puzzle, Sample, is_answer }
import ./request { Request, StoneSize }
import ./seed_search { suitable_seed }
import ./stone { Stone }

type SampleCount = Int where it >= 1

// Why a puzzle can't have the number of samples that was asked for.
pub data Refusal { message: Text }

// A puzzle and its answer.
pub type Specimen {
  pub readonly size: StoneSize,
  pub readonly seed: u64,
  pub readonly sample_count: SampleCount? = none,  // This is none unless a number was asked for.
  pub readonly puzzle: Puzzle,
  pub readonly stone: Stone,
}
  claim is_of_size(@stone, @size)
  claim @puzzle.grid == @stone.grid and @puzzle.innermost == @stone.innermost
  claim is_answer(@puzzle, @stone.bands)
  claim deduce.has_at_most_one_answer(@puzzle)
  claim deduce.never_stalls(@puzzle)
  claim if @sample_count is some(count) { has_exactly(@puzzle.samples, count) }

// The numbers of samples that can be had without naming a seed.
spec fn is_offered(size: StoneSize, count: Int) -> Bool {
  match size {
    :small => 2 <= count <= 40
    :medium => 3 <= count <= 80
    :large => 4 <= count <= 160
  }
}

pub fn Specimen.new(size: StoneSize, seed: u64) -> Specimen {
  claim result.size == size and result.seed == seed
  claim result.sample_count is none and deduce.can_finish(result.puzzle)
  claim identical(result.stone, stone_from(size, seed).0)

  var (stone, rng) = stone_from(size, seed)
  Specimen { size, seed, puzzle: drill(stone, edit rng), stone }
}

// Returns the stone that's asked for. If the request has no seed, it chooses one, starting from the
// random seed.
pub fn cut(request: Request, random_seed: u64) -> Specimen {
  claim if succeeds {
    result.size == request.size
      and result.seed == (request.seed else result.seed)
      and result.sample_count == request.sample_count
  }

  // The number of samples never changes the stone.
  claim if succeeds {
    identical(result.stone, Specimen(request.size, result.seed).stone)
  }

  claim if request.sample_count is none {
    succeeds and identical(result, Specimen(request.size, request.seed else random_seed))
  }

  // With no seed, only the size and the number decide whether there's a puzzle.
  claim if request.seed is none and request.sample_count is some(count) {
    succeeds == is_offered(request.size, count)
  }

  Request { size, seed, sample_count } = request
  count = sample_count else return Specimen(size, seed else random_seed)
  if seed is some(named) { return Specimen(size, named).with_samples(count) }
  if count < size.least or count > size.most {
    fail Refusal {
      message: "With no seed, a {size.name} stone can have {size.least} to {size.most} samples.",
    }
  }

  Specimen(size, suitable_seed(size, count, random_seed)).with_samples(count)
}

fn Specimen.with_samples(self, count: Int) -> Specimen {
  claim if succeeds {
    identical(result.stone, @stone)
      and result.size == @size
      and result.seed == @seed
      and result.sample_count == count
  }

  // From the usual number up to the whole hollow, it's never refused, and keeps the usual samples.
  claim if @puzzle.samples.size
      <= count
      <= @stone.grid.cells().count(cell => @stone.bands.has(cell)) {
    succeeds
  }

  claim if succeeds and count >= @puzzle.samples.size {
    every sample in @puzzle.samples { result.puzzle.samples.has(sample) }
  }

  // So a stone that `suitable_seed` chose is never refused.
  claim if can_have(@stone, count) { succeeds }

  // None of the usual samples is spare, but another choice may do with fewer.
  full = fully_drilled(@stone)
  needed: List<Sample> = if @puzzle.samples.size <= count <= full.samples.size {
    @puzzle.samples
  } else {
    fewest_for(full, count) catch limit { fail @refusal(limit) }
  }

  puzzle = Puzzle { ..full, samples: topped_up(needed, full.samples, count, @seed) }
  if not deduce.can_finish(puzzle) { panic("more samples never stall the deductions") }
  Specimen { ..self, sample_count: count, puzzle }
}

fn Specimen.refusal(self, limit: Limit) -> Refusal {
  why = match limit {
    :at_least(least) => "needs at least {least} samples for the hints to solve it"
    :at_most(most) => "has only {most} hollow cells to take samples from"
  }

  Refusal { message: "The {@size.name} stone from seed {@seed} {why}." }
}
