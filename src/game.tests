fn new_game() -> Game { Game(Specimen(:small, 1)) }

const corner = Cell { column: 0, row: 0 }

test "a game is solved only while every mark is right" {
  var game = new_game()
  expect game.mark(game.specimen.stone.bands.keys(), :hollow) and not game.is_solved()
  expect game.mark(game.puzzle().open_cells(game.marks), :rock) and game.is_solved()
  expect game.mark([corner], :hollow) and not game.is_solved()
  expect game.wrong_cells() == [corner]
}

test "samples and cells beyond the edge can't be changed" {
  var game = new_game()
  cells = [game.puzzle().samples[0].cell, Cell { column: -1, row: 0 }]
  expect not game.mark(cells, :rock) and not game.mark(cells, none)
  expect game.marks == game.puzzle().first_marks()
}

type Place = Int where 0 <= it < 8

test "undo takes back each change in turn" (moves: List<(Place, Place, Mark?)>) {
  var game = new_game(), seen = List<Marks>()
  for (column, row, mark) in moves {
    before = game.marks
    if game.mark(Cell { column, row }.diamond(1), mark) { seen.push(before) }
  }

  for marks in reverse seen { expect game.undo() and game.marks == marks }
  expect not game.undo() and game.marks == game.puzzle().first_marks()
}
