// Compares generated games on a small stone with a plain model of the rules in README.md and
// NOTES.md. The model only hears the printed replies.
import ./answers { answer_of }
import ./doubts { doubt_why }
import ./grid { Cell }
import ./playing { say, session_of }
import ./puzzle { Mark, Marks }
import ./reasons { Argument, expect_true_hint }
import ./request { Request }
import ./screens { blanks, read_screen }
import ./session { Session }
import ./slice

type Place = Int where 0 <= it < 8
type Reach = Int where 0 <= it < 5

type Shape =
  | one(Place, Place)
  | block(Place, Place, Place, Place)
  | diamond(Place, Place, Reach)
  | rest

type Move =
  | mark(Mark?, Shape, Shape?)
  | misspelled(Mark?, Shape)
  | mark_the_hollow
  | mark_the_rock
  | undo
  | hint
  | hint_all
  | nudge
  | why(Place, Place)
  | check
  | reveal
  | blank
  | refused_new

fn name_at(column: Place, row: Place) -> Text { "{Char("abcdefgh"[column])}{row + 1}" }

fn Shape.word(self) -> Text {
  match self {
    :one(x, y) => name_at(x, y)
    :block(x, y, x2, y2) => "{name_at(x, y)}-{name_at(x2, y2)}"
    :diamond(x, y, reach) => "{name_at(x, y)}+{reach}"
    :rest => "rest"
  }
}

fn Shape.covers(self, cell: Cell, marks: Marks) -> Bool {
  Cell { column, row } = cell
  match self {
    :one(x, y) => column == x and row == y
    :block(x, y, x2, y2) => (column - x) * (column - x2) <= 0 and (row - y) * (row - y2) <= 0
    :diamond(x, y, reach) => (column - x).abs() + (row - y).abs() <= reach
    :rest => not marks.has(cell)
  }
}

type Model { answer: Marks, samples: List<Cell>, marks: Marks, history: List<Marks> = [] }

fn Model.wrong(self) -> List<Cell> {
  @answer.keys().filter(cell => @marks.has(cell) and @marks[cell] != @answer[cell])
}

// Returns whether any mark changed.
fn Model.mark(edit self, cells: [Cell], mark: Mark?) -> Bool {
  before = @marks
  for cell in cells.filter(cell => not @samples.has(cell)) {
    if mark is some(made) { @marks[cell] = made } else { _ = @marks.swap_remove(cell) }
  }

  if @marks != before { @history.push(before) }
  @marks != before
}

fn Model.expect_shown(self, reply: Str) {
  screen = read_screen(reply)
  expect screen.marks == @marks and screen.left == 64 - @marks.size
  expect screen.puzzle.samples.map(sample => sample.cell) == @samples
  expect reply.contains("Solved!") == (@marks == @answer)
  expect reply.contains("█") == (@marks == @answer)
  expect screen.below.is_empty() == (screen.left > 0)
}

fn Model.expect_marked(edit self, reply: Str, cells: [Cell], mark: Mark?) {
  if @mark(cells, mark) {
    @expect_shown(reply)
  } else {
    expect reply.starts_with("Nothing changed.")
  }
}

// Checks the words of a plain hint, clears the wrong marks, and returns the hint's argument.
fn Model.hear_hint(edit self, reply: Str) -> Argument {
  wrong = @wrong()
  (cleared, hint) = if wrong.is_empty() { ("", some(reply)) } else { reply.cut_text(".\n") }
  if not wrong.is_empty() {
    names = wrong.map(cell => cell.name()).join(", ")
    expect blanks(
      cleared.replace("\n", " "),
      "First I've cleared {wrong.size} wrong mark~: {names}",
    ) is not none
  }

  @history.push(@marks)
  @marks.retain((cell, _) => not wrong.has(cell))
  expect_true_hint(read_screen(hint else panic("no hint follows the wrong marks")))
}

fn Model.settle(edit self, cells: [Cell]) {
  for cell in cells {
    expect not @marks.has(cell)
    @marks[cell] = @answer[cell]
  }
}

fn Model.expect_hint(edit self, reply: Str) {
  _ = @hear_hint(reply)
  @settle(read_screen(reply).pointed)
  @expect_shown(reply)
}

// `hint all` has to match the plain hint in all but its marks.
fn Model.expect_hint_all(edit self, reply: Str, plain_reply: Str) {
  (all, one) = (read_screen(reply), read_screen(plain_reply))
  expect all.above == one.above and all.pointed == one.pointed and all.starred == one.starred
  @settle(@hear_hint(plain_reply).fits)
  @expect_shown(reply)
}

fn Model.play(edit self, edit session: Session, move: Move) {
  match move {
    :mark(mark, first, second) => {
      reply = say(edit session, "{mark?.name else "clear"} {first.word()} {second?.word() else ""}")
      cells = @answer.keys()
        .filter(cell => first.covers(cell, @marks) or second?.covers(cell, @marks) == true)
      @expect_marked(reply, cells, mark)
    }
    :misspelled(mark, shape) => expect say(
      edit session,
      "{mark?.name else "clear"} {shape.word()} i1",
    ).starts_with("I can't find i1")
    :mark_the_hollow | :mark_the_rock => {
      mark = if move == :mark_the_rock { Mark.rock } else { Mark.hollow }
      cells = @answer.keys().filter(cell => @answer[cell] == mark)
      reply = say(edit session, "{mark.name} {cells.map(cell => cell.name()).join(",")}")
      @expect_marked(reply, cells, mark)
    }
    :undo => {
      reply = say(edit session, "undo")
      if @history.pop() is some(earlier) {
        @marks = earlier
        @expect_shown(reply)
      } else {
        expect reply == "There's nothing to undo."
      }
    }
    :hint | :hint_all if @marks == @answer => {
      reply = say(edit session, if move == :hint { "hint" } else { "hint all" })
      expect reply == "This stone is solved. Type new for another."
    }
    :hint => @expect_hint(say(edit session, "hint"))
    :hint_all => {
      var twin = copy session
      @expect_hint_all(say(edit session, "hint all"), say(edit twin, "hint"))
    }
    :nudge => {
      reply = say(edit session, "nudge")
      if @marks == @answer {
        expect reply == say(edit session, "hint")
      } else if @wrong().is_empty() {
        expect reply.starts_with("Think about the ") and reply.lines().size == 1
      } else {
        expect reply == say(edit session, "check")
      }
    }
    :why(column, row) => doubt_why(edit session, Cell { column, row })
    :check => {
      count = @wrong().size
      expect say(edit session, "check").cut(' ').0 == if count == 0 { "No" } else { "{count}" }
    }
    :reveal => expect say(edit session, "reveal") == slice.draw_plain(session.game.specimen.stone)
    :blank => @expect_shown(say(edit session, ""))
    :refused_new => expect say(edit session, "new 1 samples 37").lines().size == 1
  }
}

fn expect_same_as_model(take session: Session, moves: [Move]) {
  answer = answer_of(session.game.specimen.stone)
  samples = session.game.puzzle().samples.map(sample => sample.cell)
  var model = Model { answer, samples, marks: Map.of(samples, cell => (cell, Mark.hollow)) }

  // Every game is played to its end, and then taken all the way back.
  for move in moves
      + [:blank, :mark_the_hollow, :mark_the_rock, :hint, :hint_all, :nudge, :why(3, 3)] {
    model.play(edit session, move)
  }

  for _ in 0..=model.history.size { model.play(edit session, :undo) }
}

test "a session agrees with a plain model, line by line" (seed: u64, moves: List<Move>) {
  expect_same_as_model(session_of(:small, seed), moves)
}

// The range of a small stone with no seed.
type SmallCount = Int where 2 <= it <= 40

test "a session with any number of samples agrees with the model" (
  seed: u64,
  count: SmallCount,
  moves: List<Move>,
) {
  session = Session(Request { size: :small, sample_count: count }, seed)
  expect read_screen(session.greeting()).puzzle.samples.size == count
  expect_same_as_model(session, moves)
}
