import ./drawings { marks_of, puzzle_of }

test "the board shows samples, marks and the area" {
  picture = "# o .\n. 2 .\n. . ."
  expect draw(puzzle_of(2, 1, picture), marks_of(picture)) == """
        A  B  C
     1  #  o  .
     2  .  2  .
     3  .  .  .
    Band 2 is the innermost, and covers 1 cell. 6 left to mark.
    """
}

test "highlights keep the columns in line" {
  highlights = Highlights {
    pointed: Cell { column: 0, row: 0 },
    starred: [Cell { column: 1, row: 0 }],
  }

  expect draw(puzzle_of(1, 1, "o . ."), marks_of("o . ."), highlights).lines()[1] == " 1 >o< .* ."
}
