// What the solver is told, and the marks made from it. Nothing here holds the answer.
import ./grid { Cell, Grid }
import ./stone { Band, Bands }

pub data Sample { cell: Cell, band: Int }

pub data Puzzle {
  grid: Grid,
  innermost: Band,  // The number of the innermost band.
  area: Int,        // How many cells that band covers.
  samples: List<Sample>,
}

pub type Mark = rock | hollow

// A cell that has no mark is called open.
pub type Marks = Map<Cell, Mark>

pub fn mark_all(edit marks: Marks, cells: [Cell], mark: Mark) {
  claim every cell: Cell {
    marks.get(cell) == if cells.has(cell) { some(mark) } else { (old marks).get(cell) }
  }

  for cell in cells { marks[cell] = mark }
}

// Every sample was drilled from the hollow, so its cell starts out marked.
pub fn Puzzle.first_marks(self) -> Marks {
  var marks = Map<Cell, Mark>()
  for sample in @samples { marks[sample.cell] = :hollow }
  marks
}

pub fn Puzzle.band_sampled_at(self, cell: Cell) -> Int? {
  @samples.first_where(sample => sample.cell == cell)?.band
}

pub fn Puzzle.open_cells(self, marks: Marks) -> List<Cell> {
  claim every cell: Cell {
    result.has(cell) == (@grid.has(cell) and not marks.has(cell))
  }

  @grid.cells().filter(cell => not marks.has(cell))
}

// The hollow is just the cells within this many steps of the innermost band.
pub fn Puzzle.reach(self) -> Int { @innermost - 1 }

// These bands keep every rule of the game, and match every clue.
pub spec fn is_answer(puzzle: Puzzle, bands: Bands) -> Bool {
  (every cell, _ in bands { puzzle.grid.has(cell) })
    and stone.counts_steps_to_rock(bands)
    and stone.leads_inward(bands, puzzle.innermost)
    and stone.is_one_piece(bands)
    and (every sample in puzzle.samples { bands.get(sample.cell) == sample.band })
    and puzzle.grid.cells().count(cell => bands.get(cell) == puzzle.innermost) == puzzle.area
}

pub spec fn marks_agree(marks: Marks, bands: Bands) -> Bool {
  every cell, mark in marks { bands.has(cell) == (mark == :hollow) }
}
