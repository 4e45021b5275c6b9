// Examples of what each command replies. Those of `why` are in why.tests. The words of hints are
// checked in doubts.tests, and generated games in model.tests.
import ./doubts { doubt_every_hint }
import ./drawings { puzzle_of }
import ./playing { session_of }
import ./request { StoneSize }
import ./screens { cell_of, read_screen }

fn Session.say(edit self, line: Str) -> Text { playing.say(edit self, line) }

// The grid and its marks

test "the solver is shown the stone's own clues" {
  session = session_of(each(StoneSize.all), 1)
  shown = read_screen(session.greeting()).puzzle
  stone = session.game.specimen.stone
  expect shown == session.game.puzzle()
  expect shown.samples.all(sample => stone.bands.get(sample.cell) == sample.band)
  expect shown.innermost == stone.bands.values().max()
  expect shown.area == stone.bands.count((_, band) => band == shown.innermost)
}

test "a full grid is solved only once its mistake is mended" {
  var session = session_of(:small, 1)
  hollow = session.game.specimen.stone.bands.keys()
  _ = session.say("hollow " + hollow.map(cell => cell.name()).join(" "))
  expect session.say("check") == "No marks are wrong."
  _ = session.say("hollow a1")
  reply = session.say("rock rest")
  expect reply.contains("that isn't the hollow") and not reply.contains("Solved")
  expect session.say("check") == "1 mark is wrong."
  expect session.say("rock a1").contains("Solved!")
  expect not session.say("undo").contains("Solved")
}

test "a solved stone still shows its spots, and can be changed and solved again" {
  var session = session_of(:small, 1)
  for line in ["hollow d3+2 e3+2 c5+2 d5+2 e5+2 f5+2", "rock rest"] { _ = session.say(line) }
  ending = "\n{session.say("reveal")}\n\nSolved! Type new for another stone, or quit."
  spots = read_screen(session.say("spots"))
  expect spots.starred.map(cell => cell.name()) == ["D3", "E3", "D4", "E4", "C5", "D5", "E5", "F5"]
  expect spots.below == ending

  cleared = read_screen(session.say("clear a1"))
  expect cleared.left == 1 and cleared.below == ""
  expect session.say("nudge") == "Think about the whole of band 3."
  hinted = read_screen(session.say("hint"))
  expect hinted.marks[cell_of("A1")] == :rock and hinted.below == ending
}

test "a line that changes nothing says why" {
  var session = session_of(:small, 1)
  expect session.say("rock a1 z9").starts_with("I can't find z9 on this grid.")
  expect session.say("rock c3") == "Nothing changed. A sample is always hollow."
  expect session.say("clear a1") == "Nothing changed."
  expect session.say("undo") == "There's nothing to undo."
}

test "a sample is only mentioned when it's why nothing changed" {
  var session = session_of(:small, 1)
  expect session.say(each("hollow c3", "clear rest")) == "Nothing changed."
  expect session.say("clear c3") == "Nothing changed. A sample is always hollow."
  screen = read_screen(session.say("rock c3 a1"))
  expect screen.marks[cell_of("A1")] == :rock and screen.left == 56
  expect screen.puzzle.band_sampled_at(cell_of("C3")) == 2
}

test "spots follow the solver's marks, even wrong ones" {
  var session = session_of(:small, 1)
  expect session.say("spots").contains(" 5  .  .  .* .* .* .* .  1")
  _ = session.say("rock rest")
  expect session.say("spots").count("*") == 1  // Only the explanation has a star.
}

// Hints and nudges

test "each hint marks one cell, until the stone is solved" {
  var session = session_of(:small, 1)
  for left in reverse 0..57 {
    reply = session.say("hint")
    expect reply.contains(". {left} left to mark.") and reply.count(">") == 1
    expect reply.contains("Solved!") == (left == 0)
  }

  expect session.say("hint") == "This stone is solved. Type new for another."
}

test "a hint clears wrong marks first, and undo brings them back" {
  var session = session_of(:small, 1), untouched = session_of(:small, 1)
  before = session.say("hollow a1 h8")
  expect session.say("hint") == "First I've cleared 2 wrong marks: A1, H8.\n{untouched.say("hint")}"
  expect session.say("undo") == before
}

test "a hint on a full grid names every wrong mark, and one undo brings them all back" {
  var session = session_of(:small, 1)
  full = session.say("rock rest")
  expect session.say(each("check", "nudge")) == "29 marks are wrong."
  reply = session.say("hint")
  expect reply.lines()[..2] == [
    "First I've cleared 29 wrong marks: D1, E1, C2, D2, E2, F2, B3, D3, E3, F3, B4,",
    "D4, E4, F4, A5, B5, C5, D5, E5, F5, G5, B6, D6, E6, F6, G6, C7, E7, F7.",
  ]

  screen = read_screen(reply)
  expect screen.marks[cell_of("C2")] == :hollow and screen.left == 28
  expect session.say("undo") == full
  expect read_screen(full).below
    == "Every cell is marked, but that isn't the hollow. Try check, undo or hint."
}

test "hint all clears wrong marks, marks its whole deduction, and is one change" {
  var session = session_of(:small, 1), by_hand = session_of(:small, 1)
  before = session.say("rock d1")
  screen = read_screen(session.say("hint all"))
  expect screen.above.starts_with("First I've cleared 1 wrong mark: D1. C2 is hollow. ")
  expect screen.marks == read_screen(by_hand.say("hollow c2 b3 d3")).marks and screen.left == 54
  expect session.say("undo") == before
}

test "the twelfth hint all solves the first stone" {
  var session = session_of(:small, 1)
  for _ in 0..11 { expect not session.say("hint all").contains("Solved!") }
  expect session.say("hint all").ends_with("{session.say("reveal")}\n\n{solved}")
  expect session.say("hint all") == session.say("hint")
}

test "a nudge names the next deduction, or counts the wrong marks" {
  var session = session_of(:small, 1)
  expect session.say("nudge") == "Think about the cells near the 2 at C3."
  _ = session.say("hollow c3+1 c4+1 c6+1")
  expect session.say("nudge") == "Think about the way inward from the 2 at C3."
  with_rock = session.say("rock d1")
  expect session.say("nudge") == "1 mark is wrong."
  expect session.say("show") == with_rock
}

// New stones

test "a new stone keeps the size, and forgets the marks" {
  var session = session_of(:medium, 1)
  _ = session.say("rock a1")
  expect session.say("new") == session_of(:medium, 99).opening()
  expect session.say("undo") == "There's nothing to undo."
  expect session.say("new small 5").starts_with("A small stone, from seed 5.")
}

test "new takes a size and then a seed, in any case and with leading zeros" {
  var session = session_of(:small, 1)
  for line in ["new 7 medium", "new -1", "new 18446744073709551616"] {
    expect session.say(line)
      == "Give new a size (small, medium or large), a seed, or both, as in: new medium 7"
  }

  screen = read_screen(session.say("new LARGE 007 SAMPLES 8"))
  expect screen.above == "A large stone, from seed 7, with 8 samples." and screen.left == 264
}

test "when new has two mistakes, the number of samples is the one that's named" {
  var session = session_of(:small, 1)
  for line in ["new huge samples x", "new 7 medium samples 0", "new 1 2 samples -1"] {
    expect session.say(line).starts_with("End the line with samples")
  }

  // With no seed, 0 isn't a mistake in the line.
  expect session.say("new huge samples 0").starts_with("Give new a size")
}

// A chosen number of samples

test "new can choose the number of samples, for that stone only" {
  var session = session_of(:medium, 5)
  _ = session.say("rock a1")
  expect session.say("new small 1 samples 10") == session_of(:small, 1, 10).opening()
  expect session.say("undo") == "There's nothing to undo."

  usual = read_screen(session.say("new 1"))
  expect usual.above == "A small stone, from seed 1." and usual.left == 57
  chosen = read_screen(session.say("new samples 15"))
  expect chosen.above == "A small stone, from seed 99, with 15 samples." and chosen.left == 49
  expect chosen == read_screen(session_of(:small, 99, 15).opening())
}

test "a number of samples that's refused leaves the game and its undo" {
  advice = "End the line with samples and one whole number from 1, as in: new samples 10"
  (line, reply) = each(
    (
      "new 1 samples 37",
      "The small stone from seed 1 has only 36 hollow cells to take samples from.",
    ),
    (
      "new 1 samples 5",
      "The small stone from seed 1 needs at least 6 samples for the hints to solve it.",
    ),
    (
      "new large 42 samples 5",
      "The large stone from seed 42 needs at least 6 samples for the hints to solve it.",
    ),
    ("new samples -1", "With no seed, a small stone can have 2 to 40 samples."),
    ("new medium samples 0", "With no seed, a medium stone can have 3 to 80 samples."),
    ("new samples 1", "With no seed, a small stone can have 2 to 40 samples."),
    ("new samples 41", "With no seed, a small stone can have 2 to 40 samples."),
    ("new large samples 273", "With no seed, a large stone can have 4 to 160 samples."),
    ("new 1 samples 0", advice),
    ("new samples", advice),
    ("new samples x", advice),
    ("new samples 10 samples 12", advice),
  )
  var session = session_of(:small, 1)
  _ = session.say("hollow d1")
  expect session.say(line) == reply
  expect read_screen(session.say("show")).left == 56
  expect read_screen(session.say("undo")).left == 57
}

test "a named seed's refusal says only what playing that stone bears out" (seed: u64) {
  var session = session_of(:small, seed), given = List<Int>(), refusals = Map<Int, Text>()
  hollow_size = session.game.specimen.stone.bands.size
  for count in 1..=hollow_size + 1 {
    reply = session.say("new {seed} samples {count}")
    if reply.lines().size == 1 { refusals[count] = reply } else { given.push(count) }
  }

  for count, reply in refusals {
    expect reply
      == "The small stone from seed {seed} "
        + if count < given[0] {
          "needs at least {given[0]} samples for the hints to solve it."
        } else {
          "has only {hollow_size} hollow cells to take samples from."
        }
  }

  // fewest.tests checks that no choice of fewer would do.
  _ = session.say("new {seed} samples {given[0]}")
  for _ in 0..64 { _ = session.say("hint all") }
  expect session.game.is_solved()
}

test "new gives a large stone with its fewest samples" {
  var session = session_of(:small, 1)
  screen = read_screen(session.say("new large samples 4"))
  expect screen.above.starts_with("A large stone, from seed ") and screen.left == 268
}

test "with a sample in every hollow cell, only the rock is left" {
  bands = """
    . . . 1 1 . . .
    . . 1 2 2 1 . .
    . 1 2 3 3 2 1 .
    . 1 2 3 3 2 1 .
    1 2 3 3 3 3 2 1
    . 1 2 2 2 2 1 .
    . . 1 1 1 1 . .
    . . . . . . . .
    """
  var session = session_of(:small, 1, 36)
  screen = read_screen(session.greeting())
  expect screen.puzzle == puzzle_of(3, 8, bands) and screen.left == 28
  expect session.say("rock d3") == "Nothing changed. A sample is always hollow."
  expect session.say("why d3") == "D3 is a sample, so it's hollow."
  expect session.say("nudge") == "Think about the whole of band 3."
  expect session.say("hint all").ends_with(solved)
}

test "hints solve a stone that has fewer samples than usual" {
  (size, seed, count) = each((StoneSize.small, u64(1), 6), (:medium, 4, 7), (:large, 8, 7))
  var usual = session_of(size, seed), session = session_of(size, seed, count)
  expect read_screen(usual.greeting()).puzzle.samples.size > count
  expect read_screen(session.greeting()).puzzle.samples.size == count
  _ = doubt_every_hint(edit session)
  expect session.say("show").ends_with("{usual.say("reveal")}\n\n{solved}")
}

test "hint all solves a large stone that has 40 samples" {
  var usual = session_of(:large, 7), session = session_of(:large, 7, 40)
  screen = read_screen(session.greeting())
  expect screen.puzzle.samples.size == 40 and screen.puzzle.area == 22 and screen.left == 232
  expect screen.puzzle.samples.count(sample => usual.game.puzzle().samples.has(sample)) == 8

  var reply = ""
  while not session.game.is_solved() { reply = session.say("hint all") }
  expect reply.ends_with("{usual.say("reveal")}\n\n{solved}")
}

// The help, and lines that can't be read

// Returns a line to type for each command that the help lists, without its optional words and with.
fn commands_in(help: Str) -> List<Text> {
  var commands = List<Text>()
  for line in help.cut_text("\n\n").0.lines() {
    var usage = copy line.cut_text("  ").0
    for (blank, word) in [
      ("CELLS", "a1-h8"),
      ("CELL", "a1"),
      ("SIZE", "small"),
      ("SEED", "1"),
      ("samples N", "samples 10"),
      ("N", "1"),
    ] {
      usage = usage.replace(blank, word)
    }

    _ = commands.push_unique(usage.cut_text(" [").0)
    _ = commands.push_unique(usage.replace("[", "").replace("]", ""))
  }

  commands
}

test "the rules can be read again, and each command in the help is understood" {
  var session = session_of(:small, 1)
  expect session.greeting().starts_with(session.say("rules") + "\n\nA small stone")
  help = session.say(each("help", "?"))
  expect help.cut_text("\n\n").0.lines().size == 18
  for line in commands_in(help) {
    reply = session.respond(line, 1)
    expect (reply is none) == (line == "quit") and reply?.contains("isn't a command") != true
  }
}

test "the help warns that new drops the marks, even on the same stone" {
  var session = session_of(:small, 1)
  _ = session.say("hollow d1")
  expect read_screen(session.say("new 1 samples 10")).left == 54
  expect session.say("undo") == "There's nothing to undo."

  warning = "new drops your marks, even on the same stone, and undo can't bring them back."
  expect session.say("help").cut_text("\n\n").1?.lines().has(warning) == true
}

test "the help warns of each command that loses marks for good" {
  var session = session_of(:small, 1)
  help = session.say("help")
  notes = help.cut_text("\n\n").1 else panic("the help has no notes")
  commands = commands_in(help)
  line = commands[each(0..commands.size)]

  _ = session.say("hollow d1 a1")
  marks = session.game.marks
  _ = session.respond(line, 1)

  // Undo is the one command that's meant to take marks back.
  if session.game.marks != marks and line != "undo" {
    _ = session.say("undo")
    expect session.game.marks == marks or notes.contains("{line.cut(' ').0} drops your marks")
  }
}

test "a line that can't be read gets advice, and leaves nothing to undo" {
  var session = session_of(:small, 1)
  advice = "Name them like c4, a1-c2, d5+2 or rest."
  expect session.say("hollow") == "Which cells? {advice}"
  expect session.say("rock a1 - b2") == "I can't find - on this grid. {advice}"
  expect session.say("hint 2") == "That isn't a command. Type help for the list."
  expect session.say("undo") == "There's nothing to undo."
}

test "no line breaks the session" (lines: List<Text>) {
  var session = session_of(:small, 1)
  for line in lines {
    _ = session.respond(line, 0)
    expect not session.say("rock {line}").is_empty()
    expect not session.say("new small 1 samples {line}").is_empty()
    expect not session.say("why {line}").is_empty() and not session.say("why a1 {line}").is_empty()
  }
}
