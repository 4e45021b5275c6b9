// Cells, the steps between them, and their names.

// A cell may lie beyond the edge of the grid, where everything is rock.
pub data Cell { column: Int, row: Int }

// Each column is named by one letter.
pub type Side = Int where 1 <= it <= 26
pub data Grid { width: Side, height: Side }

// A step goes up, down, left or right.
pub spec fn distance(a: Cell, b: Cell) -> Int {
  max(a.column - b.column, b.column - a.column) + max(a.row - b.row, b.row - a.row)
}

pub fn Cell.steps_to(self, other: Cell) -> Int {
  claim result == distance(self, other)

  (@column - other.column).abs() + (@row - other.row).abs()
}

// An area is a count over a list of cells, so that list mustn't name any cell twice.
pub spec fn has_no_repeats(cells: [Cell]) -> Bool {
  every later in 0..cells.size {
    every earlier in 0..later { cells[earlier] != cells[later] }
  }
}

// Returns the cells of the rectangle that has these opposite corners, in reading order.
pub fn rectangle(a: Cell, b: Cell) -> List<Cell> {
  claim has_no_repeats(result)
  claim every cell: Cell {
    result.has(cell)
      == (min(a.column, b.column) <= cell.column <= max(a.column, b.column)
        and min(a.row, b.row) <= cell.row <= max(a.row, b.row))
  }

  (left, right) = (min(a.column, b.column), max(a.column, b.column))
  (top, bottom) = (min(a.row, b.row), max(a.row, b.row))
  var cells = List<Cell>()
  for row in top..bottom + 1 {
    invariant has_no_repeats(cells) and every cell in cells { cell.row < row }

    for column in left..right + 1 { cells.push(Cell { column, row }) }
  }

  cells
}

// Returns the diamond of cells that are at most this many steps away.
pub fn Cell.diamond(self, steps: Int) -> List<Cell> {
  claim has_no_repeats(result)
  claim every cell: Cell { result.has(cell) == (distance(self, cell) <= steps) }

  top_left = Cell { column: @column - steps, row: @row - steps }
  bottom_right = Cell { column: @column + steps, row: @row + steps }
  rectangle(top_left, bottom_right).filter(cell => @steps_to(cell) <= steps)
}

pub fn Grid.has(self, cell: Cell) -> Bool { 0 <= cell.column < @width and 0 <= cell.row < @height }

pub fn Grid.cells(self) -> List<Cell> {
  claim has_no_repeats(result)
  claim every cell: Cell { result.has(cell) == @has(cell) }

  rectangle(Cell { column: 0, row: 0 }, Cell { column: @width - 1, row: @height - 1 })
}

pub fn column_letter(column: Int) -> Char {
  require 0 <= column < 26

  Char('A' + u8(column))
}

// Returns a name such as "C4", for a cell of a grid.
pub inline fn Cell.name(self) -> Text { "{column_letter(@column)}{@row + 1}" }

// Finds the cell that has this name, in upper or lower case.
pub fn Grid.cell_named(self, name: Str) -> Cell? {
  @cells().first_where(cell => cell.name().equals_no_case_ascii(name))
}
