import random
import ./reasons { Wording, expect_true_hint, expect_true_spots }
import ./screens { read_screen }

fn Session.say(edit self, line: Str) -> Text { @respond(line, 99) else panic("the session ended") }

fn Session.mark_the_hollow(edit self) {
  _ = @say("hollow " + @game.specimen.stone.bands.keys().map(cell => cell.name()).join(" "))
}

test "a full grid is solved only once its mistake is mended" {
  var session = Session(:small, 1)
  session.mark_the_hollow()
  expect session.say("check") == "No marks are wrong."
  _ = session.say("hollow a1")
  reply = session.say("rock rest")
  expect reply.contains("that isn't the hollow") and not reply.contains("Solved")
  expect session.say("check") == "1 mark is wrong."
  expect session.say("rock a1").contains("Solved!")
  expect not session.say("undo").contains("Solved")
}

test "a line that changes nothing says why" {
  var session = Session(:small, 1)
  expect session.say("rock a1 z9").starts_with("I can't find z9 on this grid.")
  expect session.say("rock c3") == "Nothing changed. A sample is always hollow."
  expect session.say("clear a1") == "Nothing changed."
  expect session.say("undo") == "There's nothing to undo."
}

test "a new stone keeps the size, and forgets the marks" {
  var session = Session(:medium, 1)
  _ = session.say("rock a1")
  expect session.say("new") == Session(:medium, 99).opening()
  expect session.say("undo") == "There's nothing to undo."
  expect session.say("new small 5").starts_with("A small stone, from seed 5.")
}

test "no line breaks the session" (lines: List<Text>) {
  var session = Session(:small, 1)
  for line in lines {
    _ = session.respond(line, 0)
    expect not session.say("rock {line}").is_empty()
  }
}

test "each hint marks one cell, until the stone is solved" {
  var session = Session(:small, 1)
  for left in reverse 0..57 {
    reply = session.say("hint")
    expect reply.contains(". {left} left to mark.") and reply.count(">") == 1
    expect reply.contains("Solved!") == (left == 0)
  }

  expect session.say("hint") == "This stone is solved. Type new for another."
}

test "a hint clears wrong marks first, and undo brings them back" {
  var session = Session(:small, 1), untouched = Session(:small, 1)
  before = session.say("hollow a1 h8")
  expect session.say("hint") == "First I've cleared 2 wrong marks: A1, H8.\n{untouched.say("hint")}"
  expect session.say("undo") == before
}

test "spots follow the solver's marks, even wrong ones" {
  var session = Session(:small, 1)
  expect session.say("spots").contains(" 5  .  .  .* .* .* .* .  1")
  _ = session.say("rock rest")
  expect session.say("spots").count("*") == 1  // Only the explanation has a star.
}

test "the solver is shown the stone's own clues" {
  session = Session(each(StoneSize.all), 1)
  shown = read_screen(session.greeting()).puzzle
  stone = session.game.specimen.stone
  expect shown == session.game.puzzle()
  expect shown.samples.all(sample => stone.bands.get(sample.cell) == sample.band)
  expect shown.innermost == stone.bands.values().max()
  expect shown.area == stone.bands.count((_, band) => band == shown.innermost)
}

// Marks each open cell rightly, by the chance that's given for its kind.
fn Session.mark_some(edit self, hollow_chance: F64, rock_chance: F64, edit rng: random.Rng) {
  for cell in @game.puzzle().open_cells(@game.marks) {
    is_hollow = @game.specimen.stone.bands.has(cell)
    if rng.chance(if is_hollow { hollow_chance } else { rock_chance }) {
      _ = @game.mark([cell], if is_hollow { Mark.hollow } else { Mark.rock })
    }
  }
}

// Takes hints until the stone is solved, and returns the wordings that they had.
fn Session.doubt_every_hint(edit self) -> Set<Wording> {
  var wordings = Set<Wording>()
  while not @game.is_solved() {
    screen = read_screen(@say("hint"))
    expect screen.puzzle == @game.puzzle() and screen.marks == @game.marks
    wordings.add(expect_true_hint(screen))
  }

  wordings
}

test "all that a hint says and stars is true of the printed grid, in every wording" {
  // These stones need every kind of deduction, which the last line checks.
  (size, seed) = each((StoneSize.small, u64(23)), (:medium, 6), (:large, 6))
  fresh = Session(size, seed)
  var rng = random.new(1), wordings = Set<Wording>()
  for (hollow_chance, rock_chance) in [(0.0, 0.0), (0.9, 0.0), (0.5, 0.9)] {
    var session = copy fresh
    session.mark_some(hollow_chance, rock_chance, edit rng)
    expect_true_spots(read_screen(session.say("spots")))
    wordings.add_all(session.doubt_every_hint())
  }

  expect Wording.all.filter(wording => not wordings.has(wording)) == []
}

test "hints are true on any small stone, after any right marks" (seed: u64) {
  var session = Session(:small, seed), rng = random.new(seed)
  (hollow_chance, rock_chance) = (rng.float(), rng.float())
  session.mark_some(hollow_chance, rock_chance, edit rng)
  _ = session.doubt_every_hint()
}
