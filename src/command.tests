fn parsed(line: Str) -> Command {
  parse(line, Grid { width: 3, height: 2 }, [Cell { column: 2, row: 1 }], :small)
}

fn marked(line: Str) -> Text {
  :mark(cells, mark) = parsed(line) else return "not a mark"
  names = cells.map(cell => cell.name()).join(" ")
  "{mark?.name else "clear"} {names}"
}

expect marked("hollow a1") == "hollow A1"
expect marked("  R  a1,B2 ") == "rock A1 B2"
expect marked("c b2-a1") == "clear A1 B1 A2 B2"
expect marked("h a1+1 rest") == "hollow A1 B1 A2 C2"
expect marked("h a1+18446744073709551615") == "hollow A1 B1 C1 A2 B2 C2"
expect parsed("") == :show
expect parsed("WHY b1") == :why(Cell { column: 1, row: 0 }, none)
expect parsed("why b1 3") == :why(Cell { column: 1, row: 0 }, 3)
expect parsed("new") == :new(Request { size: :small })
expect parsed("new large") == :new(Request { size: :large })
expect parsed("new 7") == :new(Request { size: :small, seed: 7 })
expect parsed("new medium 7") == :new(Request { size: :medium, seed: 7 })
expect parsed("new samples 1") == :new(Request { size: :small, sample_count: 1 })
expect parsed("new large SAMPLES 15") == :new(Request { size: :large, sample_count: 15 })
expect parsed("new 7 samples 15") == :new(Request { size: :small, seed: 7, sample_count: 15 })

expect parsed("new medium 7 samples 15")
  == :new(Request { size: :medium, seed: 7, sample_count: 15 })

test "a line with any wrong word is refused whole" {
  line = each(
    "dig",
    "h",
    "h a1 d1",
    "h a1-a3",
    "h a1-",
    "h a1+",
    "h a1+-1",
    "undo 2",
    "hint all 2",
    "nudge a1",
    "why a1+0",
    "why a1 -1",
    "why a1 1 1",
    "why a1 99999999999999999999",
    "new huge",
    "new 1 2",
    "new 1 samples 0",
    "new small 1 samples -1",
    "new samples 1.5",
    "new samples 99999999999999999999",
    "new samples 10 small",
    "new samples samples 10",
    "new huge samples 10",
    "samples 10",
  )
  expect parsed(line) fails BadCommand { .. }
}

test "a word that's quoted back can't drive the terminal" {
  message = marked("{each("h", "why")} \u{1b}[2J") catch e { e.message }
  expect message.starts_with("I can't find") and not message.contains("\u{1b}")
}
