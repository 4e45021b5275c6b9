// What the solver is told, and the marks made from it. Nothing here holds the answer.
import ./grid { Cell, Grid }

pub data Sample { cell: Cell, band: Int }

pub data Puzzle {
  grid: Grid,
  innermost: Int,  // The number of the innermost band.
  area: Int,       // How many cells that band covers.
  samples: List<Sample>,
}

pub type Mark = rock | hollow

// A cell that has no mark is called open.
pub type Marks = Map<Cell, Mark>

// Every sample was drilled from the hollow, so its cell starts out marked.
pub fn Puzzle.first_marks(self) -> Marks {
  var marks = Map<Cell, Mark>()
  for sample in @samples { marks[sample.cell] = :hollow }
  marks
}

pub fn Puzzle.open_cells(self, marks: Marks) -> List<Cell> {
  @grid.cells().filter(cell => not marks.has(cell))
}

// The hollow is just the cells within this many steps of the innermost band.
pub fn Puzzle.reach(self) -> Int { @innermost - 1 }
