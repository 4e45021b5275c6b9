// Compares chains with the deductions that a doubting solver finds, in reasons.tests.
import random
import ./answers { some_right_marks }
import ./generate { Specimen }
import ./hint
import ./reasons { Argument, possible_arguments }
import ./request { StoneSize }

fn after(take marks: Marks, argument: Argument) -> Marks {
  for cell in argument.fits { marks[cell] = argument.mark }
  marks
}

fn follow(puzzle: Puzzle, take marks: Marks, names: [Text]) -> Marks {
  for name in names {
    argument = possible_arguments(puzzle, marks).first_where(it => it.name == name) else continue
    marks = after(marks, argument)
  }

  marks
}

fn preferred(puzzle: Puzzle, marks: Marks, cell: Cell) -> Text? {
  possible_arguments(puzzle, marks).first_where(argument => argument.fits.has(cell))?.name
}

// Returns the chain's length.
fn expect_good_chain(puzzle: Puzzle, start: Marks, cell: Cell) -> Int {
  links = find(puzzle, start, cell)
  names = links.map(link => hint.name_of(puzzle, link.deduction.reason))

  var marks = start
  for at, link in links {
    argument = possible_arguments(puzzle, marks).first_where(it => it.name == names[at])
      else panic("{names[at]} forces nothing")
    expect link.marks == marks
    expect link.deduction.cells == argument.fits and link.deduction.mark == argument.mark
    expect argument.fits.has(cell) == (at == links.size - 1)
    expect not follow(puzzle, marks, names[at + 1..]).has(cell)
    marks = after(marks, argument)
  }

  expect marks.has(cell)
  if preferred(puzzle, start, cell) is some(name) { expect names == [name] }
  if links.size > 2 {
    for first in possible_arguments(puzzle, start) {
      expect preferred(puzzle, after(start, first), cell) is none
    }
  }

  // The order in which the marks were made doesn't matter.
  expect find(puzzle, Map.of(start.keys().reversed(), it => (it, start[it])), cell) == links
  links.size
}

test "every cell of a fresh stone has a good chain, short or long" {
  puzzle = Specimen(:small, each(1, 23)).puzzle
  start = puzzle.first_marks()
  lengths = puzzle.open_cells(start).map(cell => expect_good_chain(puzzle, start, cell))
  expect lengths.has(1) and lengths.has(2) and lengths.any(length => length > 3)
}

fn expect_good_chains(size: StoneSize, seed: u64, count: Int) {
  specimen = Specimen(size, seed)
  var rng = random.new(seed)
  for _ in 0..count {
    var open = specimen.puzzle.open_cells(specimen.puzzle.first_marks())
    cell = open.remove(rng.below(open.size))
    (hollow_chance, rock_chance) = (rng.float(), rng.float().powi(4))
    marks = some_right_marks(specimen, open, hollow_chance, rock_chance, edit rng)
    _ = expect_good_chain(specimen.puzzle, marks, cell)
  }
}

test "chains are good on any small stone, after any right marks" (seed: u64) {
  expect_good_chains(:small, seed, 4)
}

test "chains are good on the larger stones" {
  expect_good_chains(each(StoneSize.medium, StoneSize.large), 6, 8)
}
