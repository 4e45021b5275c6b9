// A puzzle in play: the solver's marks, and how they compare with the stone.
import ./chain { Link }
import ./generate { Specimen }
import ./grid { Cell }
import ./hint { Extent, Hint }
import ./puzzle { Mark, Marks, Puzzle, mark_all, marks_agree }

pub type Game {
  pub readonly specimen: Specimen,
  pub readonly marks: Marks,
  earlier_marks: List<Marks> = [],
}
  claim keeps_the_samples(@specimen.puzzle, @marks)
  claim every marks in @earlier_marks { keeps_the_samples(@specimen.puzzle, marks) }
  // No move changes the stone, or what the solver is told about it.
  claim every method { identical(@specimen, old @specimen) }

spec fn keeps_the_samples(puzzle: Puzzle, marks: Marks) -> Bool {
  every sample in puzzle.samples { marks.get(sample.cell) == :hollow }
}

spec fn can_be_marked(puzzle: Puzzle, cell: Cell) -> Bool {
  puzzle.grid.has(cell) and every sample in puzzle.samples { sample.cell != cell }
}

pub fn Game.new(take specimen: Specimen) -> Game {
  claim identical(result.specimen, specimen) and result.earlier_marks.is_empty()
  claim every cell, _ in result.marks { not can_be_marked(specimen.puzzle, cell) }

  Game { marks: specimen.puzzle.first_marks(), specimen }
}

pub fn Game.puzzle(self) -> read Puzzle { @specimen.puzzle }

// Marks the cells, or clears them if the mark is none, and says whether that changed any. It passes
// over samples and cells beyond the edge, so that a rectangle or a diamond may cover them.
pub fn Game.mark(edit self, cells: [Cell], mark: Mark?) -> Bool {
  claim every cell: Cell {
    @marks.get(cell)
      == if cells.has(cell) and can_be_marked(@specimen.puzzle, cell) {
        mark
      } else {
        (old @marks).get(cell)
      }
  }

  claim result == (@marks != old @marks)
  claim identical(
    @earlier_marks,
    if result { old @earlier_marks + [old @marks] } else { old @earlier_marks },
  )

  before = @marks
  for cell in cells {
    if not @puzzle().grid.has(cell) or @puzzle().band_sampled_at(cell) is not none { continue }
    if mark is some(made) { @marks[cell] = made } else { _ = @marks.swap_remove(cell) }
  }

  if @marks == before { return false }
  @earlier_marks.push(before)
  true
}

// Clears any wrong marks, since a hint can't build on them, and then marks one forced cell, or all
// those of its deduction. Returns none if the puzzle is already solved.
pub fn Game.take_hint(edit self, extent: Extent) -> Hint? {
  // There's always a hint, and it's for a cell that didn't have its right mark yet.
  claim (result is none) == (old self).is_solved()
  claim if result is some(given) {
    @specimen.puzzle.grid.has(given.cell) and (old @marks).get(given.cell) != given.mark
  }

  // Every mark is then right, including the hint's own.
  claim if result is some(given) {
    @marks.get(given.cell) == given.mark and marks_agree(@marks, @specimen.stone.bands)
  }

  // Its reason, its cells and its stars rest on the marks that it leaves, apart from its own.
  claim if result is some(given) {
    any others: Marks {
      hint.has_a_reason(@specimen.puzzle, others, given) and every cell: Cell {
        others.get(cell) == if given.marks(extent, cell) { none } else { @marks.get(cell) }
      }
    }
  }

  // It changes nothing else but the wrong marks, and one undo takes it all back.
  claim if result is some(given) {
    identical(@earlier_marks, old @earlier_marks + [old @marks]) and every cell: Cell {
      if given.marks(extent, cell) {
        @marks.get(cell) == given.mark
      } else {
        @marks.get(cell) == if (old self).is_wrong(cell) { none } else { (old @marks).get(cell) }
      }
    }
  } else {
    identical(self, old self)
  }

  // This lets off any panic that's written in these. All that they have is arithmetic that could
  // overflow, and the numbers of a grid are tiny.
  claim never panics except [
    Cell.diamond,
    Cell.steps_to,
    grid.rectangle,
    deduce.is_spot,
    deduce.spots_inward_of,
    prelude.Int.abs,
  ]
  claim terminates

  if @is_solved() { return none }
  var marks = @right_marks()
  next =
    hint.find(@specimen.puzzle, marks) else panic("more right marks never stall the deductions")
  match extent {
    :one_cell => marks[next.cell] = next.mark
    :all_cells => mark_all(edit marks, next.forced, next.mark)
  }

  @earlier_marks.push(replace(edit @marks, marks))
  next
}

// Returns a chain that settles the cell, starting from the right marks on the other cells. Returns
// none for a sample, which needs no deduction.
pub fn Game.chain_to(self, cell: Cell) -> List<Link>? {
  require @specimen.puzzle.grid.has(cell)
  claim (result is not none) == can_be_marked(@specimen.puzzle, cell)
  claim if result is some(links) {
    links.size > 0
      and chain.is_chain(@specimen.puzzle, links[0].marks, links, cell)
      and chain.has_no_spare(@specimen.puzzle, links[0].marks, chain.reasons_of(links), cell)
      and chain.is_short_if_possible(@specimen.puzzle, links[0].marks, links.size, cell)
      and every other: Cell {
        links[0].marks.get(other)
          == if other == cell or @is_wrong(other) { none } else { @marks.get(other) }
      }
  }

  if @puzzle().band_sampled_at(cell) is not none { return none }
  var marks = @right_marks()
  _ = marks.swap_remove(cell)
  chain.find(@specimen.puzzle, marks, cell)
}

fn Game.right_marks(self) -> Marks {
  claim marks_agree(result, @specimen.stone.bands)
  claim every cell, mark in @marks {
    if @specimen.stone.bands.has(cell) == (mark == :hollow) { result.get(cell) == mark }
  }

  claim every cell, mark in result { @marks.get(cell) == mark }

  var marks = @marks
  marks.retain((cell, mark) => @specimen.stone.bands.has(cell) == (mark == :hollow))
  marks
}

// Returns false if there's nothing to undo.
pub fn Game.undo(edit self) -> Bool {
  claim result == ((old @earlier_marks).size > 0)
  claim if result {
    identical(@earlier_marks + [@marks], old @earlier_marks)
  } else {
    identical(self, old self)
  }

  @marks = @earlier_marks.pop() else return false
  true
}

spec fn Game.is_wrong(self, cell: Cell) -> Bool {
  @marks.get(cell) == if @specimen.stone.bands.has(cell) { Mark.rock } else { Mark.hollow }
}

pub fn Game.wrong_cells(self) -> List<Cell> {
  claim grid.has_no_repeats(result)
  claim every cell: Cell {
    result.has(cell) == (@specimen.puzzle.grid.has(cell) and @is_wrong(cell))
  }

  @puzzle().grid
    .cells()
    .filter(
      cell => @marks.get(cell) is some(mark)
        and @specimen.stone.bands.has(cell) != (mark == :hollow)
    )
}

pub fn Game.is_solved(self) -> Bool {
  claim result == every cell in @specimen.puzzle.grid.cells() {
    @marks.get(cell) == if @specimen.stone.bands.has(cell) { Mark.hollow } else { Mark.rock }
  }

  @puzzle().open_cells(@marks).is_empty() and @wrong_cells().is_empty()
}
