const board = Grid { width: 4, height: 12 }

fn names(cells: [Cell]) -> Text { cells.map(cell => cell.name()).join(" ") }

test "a diagonal neighbor is two steps away" {
  expect Cell { column: 1, row: 1 }.steps_to(Cell { column: 2, row: 0 }) == 2
}

test "a diamond holds the cells within its steps, even beyond the edge" {
  expect names(Cell { column: 1, row: 1 }.diamond(1)) == "B1 A2 B2 C2 B3"
  expect Cell { column: 0, row: 0 }.diamond(2).size == 13
}

test "a rectangle's corners may come in any order" {
  expect names(rectangle(Cell { column: 2, row: 0 }, Cell { column: 1, row: 1 })) == "B1 C1 B2 C2"
}

test "only the cells of the grid have names" {
  expect board.cell_named(each("d12", "D12")) == Cell { column: 3, row: 11 }
  expect board.cell_named(each("e1", "a13", "a0", "a", "1", "", "é1")) is none
}
