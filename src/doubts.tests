// Takes hints and asks why all through a game, and has the doubting solver of reasons.tests check
// each reply.
import random
import ./answers { answer_of, some_right_marks }
import ./grid { Cell }
import ./playing { say, session_of }
import ./reasons { Wording, expect_true_hint, expect_true_spots }
import ./request { StoneSize }
import ./screens { cell_of, number_of, read_screen }
import ./session { Session }

// Takes hints until the stone is solved, and returns the wordings that they had.
pub fn doubt_every_hint(edit session: Session) -> Set<Wording> {
  var wordings = Set<Wording>()
  while not session.game.is_solved() {
    nudge = say(edit session, "nudge")
    screen = read_screen(say(edit session, "hint"))
    expect screen.puzzle == session.game.puzzle() and screen.marks == session.game.marks
    argument = expect_true_hint(screen)
    expect nudge == "Think about {argument.name}."
    wordings.add(argument.wording)
  }

  wordings
}

// Asks why, and checks the opening, each entry and each deduction's hint against the marks.
pub fn doubt_why(edit session: Session, cell: Cell) {
  before = session.game
  answer = answer_of(session.game.specimen.stone)
  reply = say(edit session, "why {cell.name()}")
  if session.game.puzzle().samples.any(sample => sample.cell == cell) {
    expect reply == "{cell.name()} is a sample, so it's hollow."
    return
  }

  var marks = session.game.marks.filter((other, mark) => other != cell and answer[other] == mark)
  var entries = "", last = ""
  count = number_of(reply.words().list()[4])
  for number in 1..=count {
    last = say(edit session, "why {cell.name()} {number}")
    (heading, some(rest)) = last.cut('\n') else panic("only one line: {last}")
    screen = read_screen(rest)
    argument = expect_true_hint(screen)
    listed: List<Cell> = if number == count { [cell] } else { argument.fits }
    marks[listed[0]] = answer[listed[0]]
    expect screen.pointed == [listed[0]] and screen.marks == marks and screen.below == ""
    expect heading == "Deduction {number} of {count}. Your own marks are unchanged."

    for settled in listed { marks[settled] = answer[settled] }
    names = listed.map(settled => settled.name()).join(", ")
    label = if argument.mark == :hollow { "Hollow" } else { "Rock" }
    entries += "{number}. {label}: {names} ({argument.name}) "
  }

  plural = if count == 1 { "" } else { "s" }
  var opening = "{cell.name()} is {answer[cell].name}, by {count} deduction{plural}."
  wrong = session.game.marks.filter((other, mark) => answer[other] != mark)
  if wrong.has(cell) { opening += " Your mark there is wrong." }
  match wrong.count((other, _) => other != cell) {
    0 => {}
    1 => opening += " I've ignored 1 other wrong mark."
    others => opening += " I've ignored {others} other wrong marks."
  }

  expect reply.strip_suffix(last)?.replace("\n", " ") == "{opening} {entries}"
  expect reply.lines().all(line => line.size <= 79)
  expect say(edit session, "why {cell.name()} {count + 1}").lines().size == 1
  expect session.game == before
}

fn Session.mark_some(edit self, hollow_chance: F64, rock_chance: F64, edit rng: random.Rng) {
  open = @game.puzzle().open_cells(@game.marks)
  marks = some_right_marks(@game.specimen, open, hollow_chance, rock_chance, edit rng)
  for cell, mark in marks { _ = say(edit self, "{mark.name} {cell.name()}") }
}

test "all that a hint says and stars is true of the printed grid, in every wording" {
  // These stones need every kind of deduction, which the last line checks.
  (size, seed) = each((StoneSize.small, u64(23)), (:medium, 6), (:large, 6))
  fresh = session_of(size, seed)
  var rng = random.new(1), wordings = Set<Wording>()
  for (hollow_chance, rock_chance) in [(0.0, 0.0), (0.9, 0.0), (0.5, 0.9)] {
    var session = copy fresh
    session.mark_some(hollow_chance, rock_chance, edit rng)
    expect_true_spots(read_screen(say(edit session, "spots")))
    wordings.add_all(doubt_every_hint(edit session))
  }

  expect Wording.all.filter(wording => not wordings.has(wording)) == []
}

test "hints are true on any small stone, after any right marks" (seed: u64) {
  var session = session_of(:small, seed), rng = random.new(seed)
  (hollow_chance, rock_chance) = (rng.float(), rng.float())
  session.mark_some(hollow_chance, rock_chance, edit rng)
  _ = doubt_every_hint(edit session)
}

test "all that why prints is true on each size of stone, whatever the marks" {
  var session = session_of(each(StoneSize.all), 6), rng = random.new(1)
  doubt_why(edit session, cell_of("A1"))
  session.mark_some(0.5, 0.1, edit rng)
  _ = say(edit session, "hollow a1-d1")
  for name in ["B1", "E2", "D4", "H8"] { doubt_why(edit session, cell_of(name)) }
}

test "hints and why are true of a stone with many samples, some in the innermost band" {
  (size, count) = each((StoneSize.small, 20), (:medium, 40), (:large, 70))
  var session = session_of(size, 6, count)
  puzzle = session.game.puzzle()
  expect puzzle.samples.any(sample => sample.band == puzzle.innermost)
  expect_true_spots(read_screen(say(edit session, "spots")))
  for name in ["A1", "E2", "D4", "H8"] { doubt_why(edit session, cell_of(name)) }
  _ = doubt_every_hint(edit session)
}
