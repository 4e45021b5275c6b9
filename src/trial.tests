import random
import ./answers { full_puzzle }
import ./deduce
import ./request { StoneSize }

// Drills the cells in a random order, and compares each trial with the real deductions.
fn expect_same_as_deduce(size: StoneSize, seed: u64, rounds: Int) {
  full = full_puzzle(size, seed)
  all = full.samples
  survey = Survey(full)
  var rng = random.new(seed)
  for _ in 0..rounds {
    var order = List.filled_by(all.size, at => at)
    rng.shuffle(edit order)
    var trial = survey.start(), puzzle = Puzzle { ..full, samples: [] }
    for cell in order {
      trial = survey.drill(trial, cell)
      puzzle.samples.push(all[cell])

      var marks = puzzle.first_marks()
      while deduce.next(puzzle, marks) is some(deduction) {
        for forced in deduction.cells { marks[forced] = deduction.mark }
      }

      expect trial.open.list().map(at => all[at])
        == all.filter(sample => not marks.has(sample.cell))
      expect trial.is_finished() == deduce.can_finish(puzzle)
      if trial.is_finished() { break }
    }

    expect trial.is_finished()
  }
}

test "a trial stops just where the deductions do, on any small stone" (seed: u64) {
  expect_same_as_deduce(:small, seed, 3)
}

test "a trial stops just where the deductions do, on the larger stones" {
  // The hollow of large seed 319 closes around some rock.
  expect_same_as_deduce(each(StoneSize.medium, StoneSize.large), each(0, 6, 7, 319), 3)
}
