// Examples of `why`. doubts.tests checks all that it prints, on other stones.
import ./playing { session_of }
import ./screens { cell_of, read_screen }

test "why explains a cell on a grid of its own" {
  var session = session_of(:small, 1)
  reply = session.say("why d1")
  expect reply.lines()[..3] == [
    "D1 is hollow, by 1 deduction.",
    "1. Hollow: D1 (the way inward from the 2 at C3)",
    "Deduction 1 of 1. Your own marks are unchanged.",
  ]

  screen = read_screen(reply)
  expect screen.above.ends_with("The same goes for 10 more cells.")
  expect screen.pointed == [cell_of("D1")] and screen.starred == [cell_of("D3")]
  expect screen.left == 56 and read_screen(session.say("show")).left == 57
  expect session.say("undo") == "There's nothing to undo."
  expect session.say("why c2").contains(".\n1. Hollow: C2 (the cells near the 2 at C3)\nDeduction")
}

test "why uses two deductions, or one once the marks allow it" {
  var session = session_of(:small, 1)
  reply = session.say("why h4")
  expect reply.starts_with("""
    H4 is rock, by 2 deductions.
    1. Hollow: F3, E4, F4, D5, E5, F5, G5, E6, F6, G6, F7 (the way inward from the
    1 at H5)
    2. Rock: H4 (the wall of the 1 at G4)
    {session.say("why h4 2")}
    """)
  expect read_screen(reply).left == 45
  first = read_screen(session.say("why h4 1"))
  expect first.pointed == [cell_of("F3")] and first.left == 56

  for line in ["hollow f4 g5", "rock h4"] { _ = session.say(line) }
  expect session.say("why h4")
    .starts_with("H4 is rock, by 1 deduction.\n1. Rock: H4 (the wall of the 1 at G4)\n")
}

test "why settles rock that the hollow closes around" {
  var session = session_of(:large, 319)
  reply = session.say("why f11")
  expect reply.starts_with("F11 is rock, by 8 deductions.\n")
  expect reply.contains("\n8. Rock: F11 (the wall of H8)\nDeduction 8 of 8.")
  expect read_screen(reply).left == 153
}

test "why says that a mark is wrong, and leaves the wrong marks where they are" {
  var session = session_of(:small, 1)
  _ = session.say("rock e7 d1")
  screen = read_screen(session.say("why e7"))
  expect screen.above.starts_with(
    "E7 is hollow, by 1 deduction. Your mark there is wrong. I've ignored 1 other wrong mark. "
      + "1. Hollow: E7 (the room for band 3) Deduction"
  )
  expect screen.above.contains("10 spots (*) for it. Rock at E7 would cut them to 7,")
  expect not screen.marks.has(cell_of("D1"))
  expect session.say("check") == "2 marks are wrong."
  expect read_screen(session.say("undo")).left == 57
}

test "nothing follows a full grid that why prints" {
  var session = session_of(:small, 1)
  for line in ["hollow d3+2 e3+2 c5+2 d5+2 e5+2 f5+2 a1", "rock rest"] { _ = session.say(line) }
  reply = session.say("why a1")
  expect reply.starts_with(
    "A1 is rock, by 1 deduction. Your mark there is wrong.\n1. Rock: A1 (the whole of band 3)\n"
  )
  screen = read_screen(reply)
  expect screen.starred.size == 8 and screen.left == 0 and screen.below == ""
  expect session.say("check") == "1 mark is wrong."

  expect session.say("rock a1").contains("Solved!")
  expect session.say("why a1") == reply.replace(" Your mark there is wrong.", "")
}

test "why answers in one line when it has no chain to show" {
  (line, reply) = each(
    ("why c3", "C3 is a sample, so it's hollow."),
    ("why", "Which cell? Give why just one cell, as in: why c4"),
    ("why i1", "I can't find i1 on this grid. Give why just one cell, as in: why c4"),
    ("why a1-b2", "I can't find a1-b2 on this grid. Give why just one cell, as in: why c4"),
    ("why rest", "I can't find rest on this grid. Give why just one cell, as in: why c4"),
    ("why d1 d2", "Only a deduction's number can follow the cell, as in: why c4 2"),
    ("why h4 0", "There's no deduction 0. H4 takes 2 deductions, counted from 1."),
    ("why h4 3", "There's no deduction 3. H4 takes 2 deductions, counted from 1."),
    ("why c3 1", "C3 is a sample, so it has no deductions to number."),
  )
  var session = session_of(:small, 1)
  expect session.say(line) == reply
}
