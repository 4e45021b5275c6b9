import ./drawings { stone_of, symbols_of }

test "bands count the steps to rock, or to the rock beyond the edge" {
  picture = """
    # # 1 1 # #
    # 1 2 2 1 #
    1 2 3 3 2 1
    # 1 2 2 1 #
    # # 1 1 # #
    """
  agate = stone_of(3, picture) else panic("the hollow was refused")
  for (cell, word) in symbols_of(picture) { expect agate.bands.get(cell) == word.to_int() }
  expect agate.innermost_area() == 2
  expect stone_of(each(2, 4), picture) is none
}

test "a hollow has to be one piece, and a corner doesn't join two" {
  expect stone_of(1, "o o\n# o") is not none
  expect stone_of(1, each("o #\n# o", "o # o", "# #")) is none
}

test "a crevice that doesn't lead inward is refused" {
  expect stone_of(2, "# o # #\no o o #\n# o # #") is not none
  expect stone_of(2, "# o # #\no o o o\n# o # #") is none
}

test "a hollow can't leave the grid" {
  hollow = Set.of(Cell { column: 0, row: 1 }.diamond(1))
  expect Stone.fill(Grid { width: 3, height: 3 }, 2, hollow) is none
}
