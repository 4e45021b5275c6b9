import random
import ./drawings { puzzle_of }
import ./puzzle { Marks }
import ./reasons { Wording, expect_true_hint, expect_true_spots }
import ./request { StoneSize }
import ./screens { blanks, cell_of, number_of, read_screen }

fn session_of(size: StoneSize, seed: u64, sample_count: Int? = none) -> Session {
  Session(Request { size, seed, sample_count }, 0)
}

fn Session.say(edit self, line: Str) -> Text { @respond(line, 99) else panic("the session ended") }

fn Session.mark_the_hollow(edit self) {
  _ = @say("hollow " + @game.specimen.stone.bands.keys().map(cell => cell.name()).join(" "))
}

test "a full grid is solved only once its mistake is mended" {
  var session = session_of(:small, 1)
  session.mark_the_hollow()
  expect session.say("check") == "No marks are wrong."
  _ = session.say("hollow a1")
  reply = session.say("rock rest")
  expect reply.contains("that isn't the hollow") and not reply.contains("Solved")
  expect session.say("check") == "1 mark is wrong."
  expect session.say("rock a1").contains("Solved!")
  expect not session.say("undo").contains("Solved")
}

test "a line that changes nothing says why" {
  var session = session_of(:small, 1)
  expect session.say("rock a1 z9").starts_with("I can't find z9 on this grid.")
  expect session.say("rock c3") == "Nothing changed. A sample is always hollow."
  expect session.say("clear a1") == "Nothing changed."
  expect session.say("undo") == "There's nothing to undo."
}

test "a sample is only mentioned when it's why nothing changed" {
  var session = session_of(:small, 1)
  expect session.say(each("hollow c3", "clear rest")) == "Nothing changed."
  expect session.say("clear c3") == "Nothing changed. A sample is always hollow."
  screen = read_screen(session.say("rock c3 a1"))
  expect screen.marks[cell_of("A1")] == :rock and screen.left == 56
  expect screen.puzzle.band_sampled_at(cell_of("C3")) == 2
}

test "a line that can't be read gets advice, and leaves nothing to undo" {
  var session = session_of(:small, 1)
  advice = "Name them like c4, a1-c2, d5+2 or rest."
  expect session.say("hollow") == "Which cells? {advice}"
  expect session.say("rock a1 - b2") == "I can't find - on this grid. {advice}"
  expect session.say("hint 2") == "That isn't a command. Type help for the list."
  expect session.say("undo") == "There's nothing to undo."
}

test "a solved stone still shows its spots, and can be changed and solved again" {
  var session = session_of(:small, 1)
  for line in ["hollow d3+2 e3+2 c5+2 d5+2 e5+2 f5+2", "rock rest"] { _ = session.say(line) }
  ending = "\n{session.say("reveal")}\n\nSolved! Type new for another stone, or quit."
  spots = read_screen(session.say("spots"))
  expect spots.starred.map(cell => cell.name()) == ["D3", "E3", "D4", "E4", "C5", "D5", "E5", "F5"]
  expect spots.below == ending

  cleared = read_screen(session.say("clear a1"))
  expect cleared.left == 1 and cleared.below == ""
  expect session.say("nudge") == "Think about the whole of band 3."
  hinted = read_screen(session.say("hint"))
  expect hinted.marks[cell_of("A1")] == :rock and hinted.below == ending
}

test "a new stone keeps the size, and forgets the marks" {
  var session = session_of(:medium, 1)
  _ = session.say("rock a1")
  expect session.say("new") == session_of(:medium, 99).opening()
  expect session.say("undo") == "There's nothing to undo."
  expect session.say("new small 5").starts_with("A small stone, from seed 5.")
}

test "new takes a size and then a seed, in any case and with leading zeros" {
  var session = session_of(:small, 1)
  for line in ["new 7 medium", "new -1", "new 18446744073709551616"] {
    expect session.say(line)
      == "Give new a size (small, medium or large), a seed, or both, as in: new medium 7"
  }

  screen = read_screen(session.say("new LARGE 007 SAMPLES 8"))
  expect screen.above == "A large stone, from seed 7, with 8 samples." and screen.left == 264
}

test "when new has two mistakes, the number of samples is the one that's named" {
  var session = session_of(:small, 1)
  for line in ["new huge samples x", "new 7 medium samples 0", "new 1 2 samples -1"] {
    expect session.say(line).starts_with("End the line with samples")
  }

  // With no seed, 0 isn't a mistake in the line.
  expect session.say("new huge samples 0").starts_with("Give new a size")
}

test "new can choose the number of samples, for that stone only" {
  var session = session_of(:medium, 5)
  _ = session.say("rock a1")
  expect session.say("new small 1 samples 10") == session_of(:small, 1, 10).opening()
  expect session.say("undo") == "There's nothing to undo."

  usual = read_screen(session.say("new 1"))
  expect usual.above == "A small stone, from seed 1." and usual.left == 57
  chosen = read_screen(session.say("new samples 15"))
  expect chosen.above == "A small stone, from seed 99, with 15 samples." and chosen.left == 49
  expect chosen == read_screen(session_of(:small, 99, 15).opening())
}

test "a number of samples that's refused leaves the game and its undo" {
  advice = "End the line with samples and one whole number from 1, as in: new samples 10"
  (line, reply) = each(
    (
      "new 1 samples 37",
      "The small stone from seed 1 has only 36 hollow cells to take samples from.",
    ),
    (
      "new 1 samples 5",
      "The small stone from seed 1 needs at least 6 samples for the hints to solve it.",
    ),
    (
      "new large 42 samples 5",
      "The large stone from seed 42 needs at least 6 samples for the hints to solve it.",
    ),
    ("new samples -1", "With no seed, a small stone can have 2 to 40 samples."),
    ("new medium samples 0", "With no seed, a medium stone can have 3 to 80 samples."),
    ("new samples 1", "With no seed, a small stone can have 2 to 40 samples."),
    ("new samples 41", "With no seed, a small stone can have 2 to 40 samples."),
    ("new large samples 273", "With no seed, a large stone can have 4 to 160 samples."),
    ("new 1 samples 0", advice),
    ("new samples", advice),
    ("new samples x", advice),
    ("new samples 10 samples 12", advice),
  )
  var session = session_of(:small, 1)
  _ = session.say("hollow d1")
  expect session.say(line) == reply
  expect read_screen(session.say("show")).left == 56
  expect read_screen(session.say("undo")).left == 57
}

test "a named seed's refusal says only what playing that stone bears out" (seed: u64) {
  var session = session_of(:small, seed), given = List<Int>(), refusals = Map<Int, Text>()
  hollow_size = session.game.specimen.stone.bands.size
  for count in 1..=hollow_size + 1 {
    reply = session.say("new {seed} samples {count}")
    if reply.lines().size == 1 { refusals[count] = reply } else { given.push(count) }
  }

  for count, reply in refusals {
    expect reply
      == "The small stone from seed {seed} "
        + if count < given[0] {
          "needs at least {given[0]} samples for the hints to solve it."
        } else {
          "has only {hollow_size} hollow cells to take samples from."
        }
  }

  // fewest.tests checks that no choice of fewer would do.
  _ = session.say("new {seed} samples {given[0]}")
  for _ in 0..64 { _ = session.say("hint all") }
  expect session.game.is_solved()
}

test "new gives a large stone with its fewest samples" {
  var session = session_of(:small, 1)
  screen = read_screen(session.say("new large samples 4"))
  expect screen.above.starts_with("A large stone, from seed ") and screen.left == 268
}

test "with a sample in every hollow cell, only the rock is left" {
  bands = """
    . . . 1 1 . . .
    . . 1 2 2 1 . .
    . 1 2 3 3 2 1 .
    . 1 2 3 3 2 1 .
    1 2 3 3 3 3 2 1
    . 1 2 2 2 2 1 .
    . . 1 1 1 1 . .
    . . . . . . . .
    """
  var session = session_of(:small, 1, 36)
  screen = read_screen(session.greeting())
  expect screen.puzzle == puzzle_of(3, 8, bands) and screen.left == 28
  expect session.say("rock d3") == "Nothing changed. A sample is always hollow."
  expect session.say("why d3") == "D3 is a sample, so it's hollow."
  expect session.say("nudge") == "Think about the whole of band 3."
  expect session.say("hint all").ends_with(solved)
}

test "hints solve a stone that has fewer samples than usual" {
  (size, seed, count) = each((StoneSize.small, u64(1), 6), (:medium, 4, 7), (:large, 8, 7))
  var usual = session_of(size, seed), session = session_of(size, seed, count)
  expect read_screen(usual.greeting()).puzzle.samples.size > count
  expect read_screen(session.greeting()).puzzle.samples.size == count
  _ = session.doubt_every_hint()
  expect session.say("show").ends_with("{usual.say("reveal")}\n\n{solved}")
}

test "hint all solves a large stone that has 40 samples" {
  var usual = session_of(:large, 7), session = session_of(:large, 7, 40)
  screen = read_screen(session.greeting())
  expect screen.puzzle.samples.size == 40 and screen.puzzle.area == 22 and screen.left == 232
  expect screen.puzzle.samples.count(sample => usual.game.puzzle().samples.has(sample)) == 8

  var reply = ""
  while not session.game.is_solved() { reply = session.say("hint all") }
  expect reply.ends_with("{usual.say("reveal")}\n\n{solved}")
}

test "the rules can be read again, and each command in the help is understood" {
  var session = session_of(:small, 1)
  expect session.greeting().starts_with(session.say("rules") + "\n\nA small stone")
  (commands, _) = session.say(each("help", "?")).cut_text("\n\n")
  expect commands.lines().size == 18
  for line in commands.lines() {
    usage = line.cut_text("  ").0.cut_text(" [").0
    reply = session.respond(usage.replace("CELLS", "a1").replace("CELL", "a1").replace("N", "1"), 1)
    expect (reply is none) == (usage == "quit") and reply?.contains("isn't a command") != true
  }
}

test "the help warns that new drops the marks, even on the same stone" {
  var session = session_of(:small, 1)
  _ = session.say("hollow d1")
  expect read_screen(session.say("new 1 samples 10")).left == 54
  expect session.say("undo") == "There's nothing to undo."

  warning = "new drops your marks, even on the same stone, and undo can't bring them back."
  expect session.say("help").cut_text("\n\n").1?.lines().has(warning) == true
}

test "the help warns of each command that loses marks for good" {
  var session = session_of(:small, 1)
  (commands, some(notes)) = session.say("help").cut_text("\n\n") else panic("the help has no notes")
  usages = commands.lines().map(line => line.cut_text("  ").0.replace("[", "").replace("]", ""))
  var line = copy usages[each(0..usages.size)]
  for (blank, word) in [("CELLS", "a1-h8"), ("CELL", "a1"), ("SIZE", "small"), ("SEED", "1")] {
    line = line.replace(blank, word)
  }

  _ = session.say("hollow d1 a1")
  marks = session.game.marks
  _ = session.respond(line.replace("samples N", "samples 10").replace("N", "1"), 1)

  // Undo is the one command that's meant to take marks back.
  if session.game.marks != marks and line != "undo" {
    _ = session.say("undo")
    expect session.game.marks == marks or notes.contains("{line.cut(' ').0} drops your marks")
  }
}

test "no line breaks the session" (lines: List<Text>) {
  var session = session_of(:small, 1)
  for line in lines {
    _ = session.respond(line, 0)
    expect not session.say("rock {line}").is_empty()
    expect not session.say("new small 1 samples {line}").is_empty()
    expect not session.say("why {line}").is_empty() and not session.say("why a1 {line}").is_empty()
  }
}

test "each hint marks one cell, until the stone is solved" {
  var session = session_of(:small, 1)
  for left in reverse 0..57 {
    reply = session.say("hint")
    expect reply.contains(". {left} left to mark.") and reply.count(">") == 1
    expect reply.contains("Solved!") == (left == 0)
  }

  expect session.say("hint") == "This stone is solved. Type new for another."
}

test "a hint clears wrong marks first, and undo brings them back" {
  var session = session_of(:small, 1), untouched = session_of(:small, 1)
  before = session.say("hollow a1 h8")
  expect session.say("hint") == "First I've cleared 2 wrong marks: A1, H8.\n{untouched.say("hint")}"
  expect session.say("undo") == before
}

test "a hint on a full grid names every wrong mark, and one undo brings them all back" {
  var session = session_of(:small, 1)
  full = session.say("rock rest")
  expect session.say(each("check", "nudge")) == "29 marks are wrong."
  reply = session.say("hint")
  expect reply.lines()[..2] == [
    "First I've cleared 29 wrong marks: D1, E1, C2, D2, E2, F2, B3, D3, E3, F3, B4,",
    "D4, E4, F4, A5, B5, C5, D5, E5, F5, G5, B6, D6, E6, F6, G6, C7, E7, F7.",
  ]

  screen = read_screen(reply)
  expect screen.marks[cell_of("C2")] == :hollow and screen.left == 28
  expect session.say("undo") == full
  expect read_screen(full).below
    == "Every cell is marked, but that isn't the hollow. Try check, undo or hint."
}

test "hint all clears wrong marks, marks its whole deduction, and is one change" {
  var session = session_of(:small, 1), by_hand = session_of(:small, 1)
  before = session.say("rock d1")
  screen = read_screen(session.say("hint all"))
  expect screen.above.starts_with("First I've cleared 1 wrong mark: D1. C2 is hollow. ")
  expect screen.marks == read_screen(by_hand.say("hollow c2 b3 d3")).marks and screen.left == 54
  expect session.say("undo") == before
}

test "the twelfth hint all solves the first stone" {
  var session = session_of(:small, 1)
  for _ in 0..11 { expect not session.say("hint all").contains("Solved!") }
  expect session.say("hint all").ends_with("{session.say("reveal")}\n\n{solved}")
  expect session.say("hint all") == session.say("hint")
}

test "a nudge names the next deduction, or counts the wrong marks" {
  var session = session_of(:small, 1)
  expect session.say("nudge") == "Think about the cells near the 2 at C3."
  _ = session.say("hollow c3+1 c4+1 c6+1")
  expect session.say("nudge") == "Think about the way inward from the 2 at C3."
  with_rock = session.say("rock d1")
  expect session.say("nudge") == "1 mark is wrong."
  expect session.say("show") == with_rock
}

test "why explains a cell on a grid of its own" {
  var session = session_of(:small, 1)
  reply = session.say("why d1")
  expect reply.lines()[..3] == [
    "D1 is hollow, by 1 deduction.",
    "1. Hollow: D1 (the way inward from the 2 at C3)",
    "Deduction 1 of 1. Your own marks are unchanged.",
  ]

  screen = read_screen(reply)
  expect screen.above.ends_with("The same goes for 10 more cells.")
  expect screen.pointed == [cell_of("D1")] and screen.starred == [cell_of("D3")]
  expect screen.left == 56 and read_screen(session.say("show")).left == 57
  expect session.say("undo") == "There's nothing to undo."
  expect session.say("why c2").contains(".\n1. Hollow: C2 (the cells near the 2 at C3)\nDeduction")
}

test "why uses two deductions, or one once the marks allow it" {
  var session = session_of(:small, 1)
  reply = session.say("why h4")
  expect reply.starts_with("""
    H4 is rock, by 2 deductions.
    1. Hollow: F3, E4, F4, D5, E5, F5, G5, E6, F6, G6, F7 (the way inward from the
    1 at H5)
    2. Rock: H4 (the wall of the 1 at G4)
    {session.say("why h4 2")}
    """)
  expect read_screen(reply).left == 45
  first = read_screen(session.say("why h4 1"))
  expect first.pointed == [cell_of("F3")] and first.left == 56

  for line in ["hollow f4 g5", "rock h4"] { _ = session.say(line) }
  expect session.say("why h4")
    .starts_with("H4 is rock, by 1 deduction.\n1. Rock: H4 (the wall of the 1 at G4)\n")
}

test "why settles rock that the hollow closes around" {
  var session = session_of(:large, 319)
  reply = session.say("why f11")
  expect reply.starts_with("F11 is rock, by 8 deductions.\n")
  expect reply.contains("\n8. Rock: F11 (the wall of H8)\nDeduction 8 of 8.")
  expect read_screen(reply).left == 153
}

test "why says that a mark is wrong, and leaves the wrong marks where they are" {
  var session = session_of(:small, 1)
  _ = session.say("rock e7 d1")
  screen = read_screen(session.say("why e7"))
  expect screen.above.starts_with(
    "E7 is hollow, by 1 deduction. Your mark there is wrong. I've ignored 1 other wrong mark. "
      + "1. Hollow: E7 (the room for band 3) Deduction"
  )
  expect screen.above.contains("10 spots (*) for it. Rock at E7 would cut them to 7,")
  expect not screen.marks.has(cell_of("D1"))
  expect session.say("check") == "2 marks are wrong."
  expect read_screen(session.say("undo")).left == 57
}

test "nothing follows a full grid that why prints" {
  var session = session_of(:small, 1)
  for line in ["hollow d3+2 e3+2 c5+2 d5+2 e5+2 f5+2 a1", "rock rest"] { _ = session.say(line) }
  reply = session.say("why a1")
  expect reply.starts_with(
    "A1 is rock, by 1 deduction. Your mark there is wrong.\n1. Rock: A1 (the whole of band 3)\n"
  )
  screen = read_screen(reply)
  expect screen.starred.size == 8 and screen.left == 0 and screen.below == ""
  expect session.say("check") == "1 mark is wrong."

  expect session.say("rock a1").contains("Solved!")
  expect session.say("why a1") == reply.replace(" Your mark there is wrong.", "")
}

test "why answers in one line when it has no chain to show" {
  (line, reply) = each(
    ("why c3", "C3 is a sample, so it's hollow."),
    ("why", "Which cell? Give why just one cell, as in: why c4"),
    ("why i1", "I can't find i1 on this grid. Give why just one cell, as in: why c4"),
    ("why a1-b2", "I can't find a1-b2 on this grid. Give why just one cell, as in: why c4"),
    ("why rest", "I can't find rest on this grid. Give why just one cell, as in: why c4"),
    ("why d1 d2", "Only a deduction's number can follow the cell, as in: why c4 2"),
    ("why h4 0", "There's no deduction 0. H4 takes 2 deductions, counted from 1."),
    ("why h4 3", "There's no deduction 3. H4 takes 2 deductions, counted from 1."),
    ("why c3 1", "C3 is a sample, so it has no deductions to number."),
  )
  var session = session_of(:small, 1)
  expect session.say(line) == reply
}

test "spots follow the solver's marks, even wrong ones" {
  var session = session_of(:small, 1)
  expect session.say("spots").contains(" 5  .  .  .* .* .* .* .  1")
  _ = session.say("rock rest")
  expect session.say("spots").count("*") == 1  // Only the explanation has a star.
}

test "the solver is shown the stone's own clues" {
  session = session_of(each(StoneSize.all), 1)
  shown = read_screen(session.greeting()).puzzle
  stone = session.game.specimen.stone
  expect shown == session.game.puzzle()
  expect shown.samples.all(sample => stone.bands.get(sample.cell) == sample.band)
  expect shown.innermost == stone.bands.values().max()
  expect shown.area == stone.bands.count((_, band) => band == shown.innermost)
}

// Marks each open cell rightly, by the chance that's given for its kind.
fn Session.mark_some(edit self, hollow_chance: F64, rock_chance: F64, edit rng: random.Rng) {
  for cell in @game.puzzle().open_cells(@game.marks) {
    is_hollow = @game.specimen.stone.bands.has(cell)
    if rng.chance(if is_hollow { hollow_chance } else { rock_chance }) {
      _ = @game.mark([cell], if is_hollow { Mark.hollow } else { Mark.rock })
    }
  }
}

// Takes hints until the stone is solved, and returns the wordings that they had.
fn Session.doubt_every_hint(edit self) -> Set<Wording> {
  var wordings = Set<Wording>()
  while not @game.is_solved() {
    nudge = @say("nudge")
    screen = read_screen(@say("hint"))
    expect screen.puzzle == @game.puzzle() and screen.marks == @game.marks
    argument = expect_true_hint(screen)
    expect nudge == "Think about {argument.name}."
    wordings.add(argument.wording)
  }

  wordings
}

test "all that a hint says and stars is true of the printed grid, in every wording" {
  // These stones need every kind of deduction, which the last line checks.
  (size, seed) = each((StoneSize.small, u64(23)), (:medium, 6), (:large, 6))
  fresh = session_of(size, seed)
  var rng = random.new(1), wordings = Set<Wording>()
  for (hollow_chance, rock_chance) in [(0.0, 0.0), (0.9, 0.0), (0.5, 0.9)] {
    var session = copy fresh
    session.mark_some(hollow_chance, rock_chance, edit rng)
    expect_true_spots(read_screen(session.say("spots")))
    wordings.add_all(session.doubt_every_hint())
  }

  expect Wording.all.filter(wording => not wordings.has(wording)) == []
}

test "hints are true on any small stone, after any right marks" (seed: u64) {
  var session = session_of(:small, seed), rng = random.new(seed)
  (hollow_chance, rock_chance) = (rng.float(), rng.float())
  session.mark_some(hollow_chance, rock_chance, edit rng)
  _ = session.doubt_every_hint()
}

fn Session.answer(self) -> Marks {
  stone = @game.specimen.stone
  Map.of(
    stone.grid.cells(),
    cell => (cell, if stone.bands.has(cell) { Mark.hollow } else { Mark.rock }),
  )
}

// Asks why, and checks the opening, each entry and each deduction's hint against the marks.
fn Session.doubt_why(edit self, cell: Cell) {
  before = @game
  answer = @answer()
  reply = @say("why {cell.name()}")
  if @game.puzzle().samples.any(sample => sample.cell == cell) {
    expect reply == "{cell.name()} is a sample, so it's hollow."
    return
  }

  var marks = @game.marks.filter((other, mark) => other != cell and answer[other] == mark)
  var entries = "", last = ""
  count = number_of(reply.words().list()[4])
  for number in 1..=count {
    last = @say("why {cell.name()} {number}")
    (heading, some(rest)) = last.cut('\n') else panic("only one line: {last}")
    screen = read_screen(rest)
    argument = expect_true_hint(screen)
    listed: List<Cell> = if number == count { [cell] } else { argument.fits }
    marks[listed[0]] = answer[listed[0]]
    expect screen.pointed == [listed[0]] and screen.marks == marks and screen.below == ""
    expect heading == "Deduction {number} of {count}. Your own marks are unchanged."

    for settled in listed { marks[settled] = answer[settled] }
    names = listed.map(settled => settled.name()).join(", ")
    label = if argument.mark == :hollow { "Hollow" } else { "Rock" }
    entries += "{number}. {label}: {names} ({argument.name}) "
  }

  plural = if count == 1 { "" } else { "s" }
  var opening = "{cell.name()} is {answer[cell].name}, by {count} deduction{plural}."
  wrong = @game.marks.filter((other, mark) => answer[other] != mark)
  if wrong.has(cell) { opening += " Your mark there is wrong." }
  match wrong.count((other, _) => other != cell) {
    0 => {}
    1 => opening += " I've ignored 1 other wrong mark."
    others => opening += " I've ignored {others} other wrong marks."
  }

  expect reply.strip_suffix(last)?.replace("\n", " ") == "{opening} {entries}"
  expect reply.lines().all(line => line.size <= 79)
  expect @say("why {cell.name()} {count + 1}").lines().size == 1
  expect @game == before
}

test "all that why prints is true on each size of stone, whatever the marks" {
  var session = session_of(each(StoneSize.all), 6), rng = random.new(1)
  session.doubt_why(cell_of("A1"))
  session.mark_some(0.5, 0.1, edit rng)
  _ = session.say("hollow a1-d1")
  for name in ["B1", "E2", "D4", "H8"] { session.doubt_why(cell_of(name)) }
}

test "hints and why are true of a stone with many samples, some in the innermost band" {
  (size, count) = each((StoneSize.small, 20), (:medium, 40), (:large, 70))
  var session = session_of(size, 6, count)
  puzzle = session.game.puzzle()
  expect puzzle.samples.any(sample => sample.band == puzzle.innermost)
  expect_true_spots(read_screen(session.say("spots")))
  for name in ["A1", "E2", "D4", "H8"] { session.doubt_why(cell_of(name)) }
  _ = session.doubt_every_hint()
}

// A plain model of the rules in NOTES.md, for a small stone. It only hears the printed replies.
type Place = Int where 0 <= it < 8
type Reach = Int where 0 <= it < 5

type Shape =
  | one(Place, Place)
  | block(Place, Place, Place, Place)
  | diamond(Place, Place, Reach)
  | rest

type Move =
  | mark(Mark?, Shape, Shape?)
  | misspelled(Mark?, Shape)
  | mark_the_hollow
  | mark_the_rock
  | undo
  | hint
  | hint_all
  | nudge
  | why(Place, Place)
  | check
  | reveal
  | blank
  | refused_new

fn name_at(column: Place, row: Place) -> Text { "{Char("abcdefgh"[column])}{row + 1}" }

fn Shape.word(self) -> Text {
  match self {
    :one(x, y) => name_at(x, y)
    :block(x, y, x2, y2) => "{name_at(x, y)}-{name_at(x2, y2)}"
    :diamond(x, y, reach) => "{name_at(x, y)}+{reach}"
    :rest => "rest"
  }
}

fn Shape.covers(self, cell: Cell, marks: Marks) -> Bool {
  Cell { column, row } = cell
  match self {
    :one(x, y) => column == x and row == y
    :block(x, y, x2, y2) => (column - x) * (column - x2) <= 0 and (row - y) * (row - y2) <= 0
    :diamond(x, y, reach) => (column - x).abs() + (row - y).abs() <= reach
    :rest => not marks.has(cell)
  }
}

type Model { answer: Marks, samples: List<Cell>, marks: Marks, history: List<Marks> = [] }

fn Model.wrong(self) -> List<Cell> {
  @answer.keys().filter(cell => @marks.has(cell) and @marks[cell] != @answer[cell])
}

// Returns whether any mark changed.
fn Model.mark(edit self, cells: [Cell], mark: Mark?) -> Bool {
  before = @marks
  for cell in cells.filter(cell => not @samples.has(cell)) {
    if mark is some(made) { @marks[cell] = made } else { _ = @marks.swap_remove(cell) }
  }

  if @marks != before { @history.push(before) }
  @marks != before
}

fn Model.expect_shown(self, reply: Str) {
  screen = read_screen(reply)
  expect screen.marks == @marks and screen.left == 64 - @marks.size
  expect screen.puzzle.samples.map(sample => sample.cell) == @samples
  expect reply.contains("Solved!") == (@marks == @answer)
  expect reply.contains("█") == (@marks == @answer)
  expect screen.below.is_empty() == (screen.left > 0)
}

fn Model.expect_marked(edit self, reply: Str, cells: [Cell], mark: Mark?) {
  if @mark(cells, mark) {
    @expect_shown(reply)
  } else {
    expect reply.starts_with("Nothing changed.")
  }
}

// The model reads the plain hint, which `hint all` has to match in all but its marks.
fn Model.expect_hint(edit self, reply: Str, reply_to_all: Str? = none) {
  if @marks == @answer {
    expect reply.starts_with("This stone is solved.") and (reply_to_all else reply) == reply
    return
  }

  wrong = @wrong()
  (cleared, hint) = if wrong.is_empty() { ("", some(reply)) } else { reply.cut_text(".\n") }
  if not wrong.is_empty() {
    names = wrong.map(cell => cell.name()).join(", ")
    expect blanks(
      cleared.replace("\n", " "),
      "First I've cleared {wrong.size} wrong mark~: {names}",
    ) is not none
  }

  screen = read_screen(hint else panic("no hint follows the wrong marks"))
  argument = expect_true_hint(screen)
  @history.push(@marks)
  @marks.retain((cell, _) => not wrong.has(cell))
  cell = screen.pointed[0]
  expect not @marks.has(cell)
  @marks[cell] = @answer[cell]
  if reply_to_all is some(whole) {
    (one, all) = (read_screen(reply), read_screen(whole))
    expect all.above == one.above and all.pointed == one.pointed and all.starred == one.starred
    for forced in argument.fits { @marks[forced] = @answer[forced] }
  }

  @expect_shown(reply_to_all else reply)
}

fn Model.play(edit self, edit session: Session, move: Move) {
  match move {
    :mark(mark, first, second) => {
      reply = session.say("{mark?.name else "clear"} {first.word()} {second?.word() else ""}")
      cells = @answer.keys()
        .filter(cell => first.covers(cell, @marks) or second?.covers(cell, @marks) == true)
      @expect_marked(reply, cells, mark)
    }
    :misspelled(mark, shape) => expect session.say("{mark?.name else "clear"} {shape.word()} i1")
      .starts_with("I can't find i1")
    :mark_the_hollow | :mark_the_rock => {
      mark = if move == :mark_the_rock { Mark.rock } else { Mark.hollow }
      cells = @answer.keys().filter(cell => @answer[cell] == mark)
      reply = session.say("{mark.name} {cells.map(cell => cell.name()).join(",")}")
      @expect_marked(reply, cells, mark)
    }
    :undo => {
      reply = session.say("undo")
      if @history.pop() is some(earlier) {
        @marks = earlier
        @expect_shown(reply)
      } else {
        expect reply == "There's nothing to undo."
      }
    }
    :hint => @expect_hint(session.say("hint"))
    :hint_all => {
      var twin = copy session
      @expect_hint(twin.say("hint"), session.say("hint all"))
    }
    :nudge => {
      reply = session.say("nudge")
      if @marks == @answer {
        expect reply == session.say("hint")
      } else if @wrong().is_empty() {
        expect reply.starts_with("Think about the ") and reply.lines().size == 1
      } else {
        expect reply == session.say("check")
      }
    }
    :why(column, row) => session.doubt_why(Cell { column, row })
    :check => {
      count = @wrong().size
      expect session.say("check").cut(' ').0 == if count == 0 { "No" } else { "{count}" }
    }
    :reveal => expect session.say("reveal") == slice.draw_plain(session.game.specimen.stone)
    :blank => @expect_shown(session.say(""))
    :refused_new => expect session.say("new 1 samples 37").lines().size == 1
  }
}

fn expect_same_as_model(take session: Session, moves: [Move]) {
  answer = session.answer()
  samples = session.game.puzzle().samples.map(sample => sample.cell)
  var model = Model { answer, samples, marks: Map.of(samples, cell => (cell, Mark.hollow)) }

  // Every game is played to its end, and then taken all the way back.
  for move in moves
      + [:blank, :mark_the_hollow, :mark_the_rock, :hint, :hint_all, :nudge, :why(3, 3)] {
    model.play(edit session, move)
  }

  for _ in 0..=model.history.size { model.play(edit session, :undo) }
}

test "a session agrees with a plain model, line by line" (seed: u64, moves: List<Move>) {
  expect_same_as_model(session_of(:small, seed), moves)
}

// Some small stone can have each of these.
type SmallCount = Int where 3 <= it <= 39

test "a session with any number of samples agrees with the model" (
  seed: u64,
  count: SmallCount,
  moves: List<Move>,
) {
  session = Session(Request { size: :small, sample_count: count }, seed)
  expect read_screen(session.greeting()).puzzle.samples.size == count
  expect_same_as_model(session, moves)
}
