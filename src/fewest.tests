import ./answers { full_puzzle }
import ./deduce
import ./request { StoneSize }

// Tries every way to add this many of the others to the puzzle's samples.
fn can_any_finish(puzzle: Puzzle, others: [Sample], count: Int) -> Bool {
  if count == 0 { return deduce.can_finish(puzzle) }
  for at, sample in others {
    more = Puzzle { ..puzzle, samples: puzzle.samples + [sample] }
    if can_any_finish(more, others[at + 1..], count - 1) { return true }
  }

  false
}

test "the real deductions finish from the fewest samples, and from no choice of fewer" {
  full = full_puzzle(:small, each(5, 13, 17, 19, 211))
  found = samples(full)
  expect deduce.can_finish(Puzzle { ..full, samples: found })
  expect not can_any_finish(Puzzle { ..full, samples: [] }, full.samples, found.size - 1)
}

// The same search by trials, which are quick enough to try every choice of five.
fn can_any_trial_finish(survey: Survey, tried: Trial, cells_left: Size, count: Int) -> Bool {
  if count == 0 { return tried.is_finished() }
  for cell in 0..cells_left {
    if can_any_trial_finish(survey, survey.drill(tried, cell), cell, count - 1) { return true }
  }

  false
}

test "no choice of fewer samples finishes a trial" {
  full = full_puzzle(:small, u64(each(0..30)))
  found = samples(full)
  survey = Survey(full)
  expect deduce.can_finish(Puzzle { ..full, samples: found })
  expect not can_any_trial_finish(survey, survey.start(), full.samples.size, found.size - 1)
}

test "the larger stones get as few samples as a separate search found" {
  (size, counts) =
    each((StoneSize.medium, [6, 5, 6, 5, 6, 5, 5, 5]), (:large, [8, 6, 7, 8, 8, 8, 8, 8]))
  for seed, count in counts {
    full = full_puzzle(size, u64(seed))
    found = samples(full)
    expect found.size == count and deduce.can_finish(Puzzle { ..full, samples: found })
  }
}
