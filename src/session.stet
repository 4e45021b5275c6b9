// The conversation with the solver: a line comes in, and a reply goes out.
part why

import unicode/wrapping
import ./board { Highlights }
import ./chain { Link }
import ./command { Command }
import ./deduce
import ./game { Game }
import ./generate
import ./grid { Cell }
import ./hint { Extent }
import ./puzzle { Mark, Puzzle }
import ./request { Request }
import ./slice

const rules = """
  INSIDE THE AGATE
  Agate grew in bands inside a hollow. Mark every cell as rock or hollow.
  - Each number is a drilled sample, and gives that cell's band: the exact number
    of steps (up, down, left or right) to the nearest rock.
  - The hollow is one connected piece. Everything beyond the edge is rock.
  - The bands follow the wall all the way in: every 1 is one step from a 2, every
    2 from a 3, and so on up to the innermost band, whose total area is given.
  """

const solved = "Solved! Type new for another stone, or quit."
const already_solved = "This stone is solved. Type new for another."

pub type Session { pub readonly game: Game, in_color: Bool }

// The random seed, here and below, is for a request that doesn't name a seed.
pub fn Session.new(request: Request, random_seed: u64, in_color: Bool = false) -> Session {
  Session { game: Game(generate.cut(request, random_seed)), in_color }
}

pub fn Session.greeting(self) -> Text {
  "{rules}\n\n{@opening()}\nType a line such as \"hollow d4 e4\" or \"rock a1-b1\", or else hint or help."
}

// Returns none if the solver has quit.
pub fn Session.respond(edit self, line: Str, random_seed: u64) -> Text? {
  // Neither why nor nudge changes the marks, or what undo does.
  claim every command.parse returned parsed {
    if parsed is :why(_, _) | :nudge { identical(self, old self) }
  }

  puzzle = @game.puzzle()
  open = puzzle.open_cells(@game.marks)
  asked = command.parse(line, puzzle.grid, open, @game.specimen.size) catch e { return e.message }

  match asked {
    :mark(cells, mark) => @mark(cells, mark)
    :undo => if @game.undo() { @view() } else { "There's nothing to undo." }
    :hint(extent) => @hint(extent)
    :nudge => @nudge()
    :why(cell, number) => @why(cell, number)
    :spots => @spots()
    :check => @check()
    :reveal => @picture()
    :show => @view()
    :new(request) => @restart(request, random_seed)
    :rules => rules
    :help => command.help
    :quit => none
  }
}

fn Session.mark(edit self, cells: [Cell], mark: Mark?) -> Text {
  if @game.mark(cells, mark) { return @view() }
  has_sample = cells.any(cell => @game.puzzle().band_sampled_at(cell) is not none)
  if has_sample and mark != :hollow {
    "Nothing changed. A sample is always hollow."
  } else {
    "Nothing changed."
  }
}

fn Session.hint(edit self, extent: Extent) -> Text {
  // The hint's words come with a grid that points to its cell, and has its stars.
  claim Game.take_hint.calls.size == 1
  claim every Game.take_hint returned taken {
    if taken is some(given) {
      result.ends_with(
        paragraph(given.explanation)
          + @view(Highlights { pointed: given.cell, starred: given.starred })
      )
    }
  }

  wrong = @game.wrong_cells()
  given = @game.take_hint(extent) else return already_solved
  var text = ""
  if not wrong.is_empty() {
    names = wrong.map(cell => cell.name()).join(", ")
    text =
      paragraph("First I've cleared {wrong.size.with_noun("wrong mark", "wrong marks")}: {names}.")
  }

  text
    + paragraph(given.explanation)
    + @view(Highlights { pointed: given.cell, starred: given.starred })
}

fn Session.nudge(self) -> Text {
  if not @game.wrong_cells().is_empty() { return @check() }
  deduction = deduce.next(@game.puzzle(), @game.marks) else return already_solved
  "Think about {hint.name_of(@game.puzzle(), deduction.reason)}."
}

fn Session.spots(self) -> Text {
  spots = deduce.find_spots(@game.puzzle(), @game.marks)
  count = spots.size.with_noun("spot", "spots")
  paragraph("{hint.explain_spots(@game.puzzle())} With your marks, that leaves {count} (*) for it.")
    + @view(Highlights { starred: spots })
}

fn Session.check(self) -> Text {
  match @game.wrong_cells().size {
    0 => "No marks are wrong."
    count => "{count.with_noun("mark is", "marks are")} wrong."
  }
}

fn Session.restart(edit self, request: Request, random_seed: u64) -> Text {
  // A refusal leaves the game and its undo as they were.
  claim generate.cut returned _ or identical(self, old self)
  claim every generate.cut returned made { identical(@game.specimen, made) }

  specimen = generate.cut(request, random_seed) catch e { return e.message }
  @game = Game(specimen)
  @opening()
}

fn Session.opening(self) -> Text {
  specimen = @game.specimen
  samples = specimen.sample_count.map(count => ", with {count.with_noun("sample", "samples")}")
  "A {specimen.size.name} stone, from seed {specimen.seed}{samples else ""}.\n{@view()}"
}

fn Session.view(self, highlights: Highlights = Highlights {}) -> Text {
  // Whatever the size and the seed, the printed grid has the proved clues and the solver's marks.
  claim any grid: Text {
    result.starts_with(grid) and board.shows(grid, @game.specimen.puzzle, @game.marks, highlights)
  }

  // It says that the stone is solved exactly when it is.
  claim result.ends_with(solved) == @game.is_solved()

  // These two steps keep the proof quick.
  prove board.has_one_digit_samples(@game.specimen.puzzle)
  drawn = board.draw(@game.puzzle(), @game.marks, highlights)
  prove drawn.size >= 2 and drawn[drawn.size - 2] == 'k'  // It ends "mark.", and not "quit."
  drawn + @verdict()
}

fn Session.verdict(self) -> Text {
  claim result.ends_with(solved) == @game.is_solved()

  if @game.is_solved() {
    "\n\n{@picture()}\n\n{solved}"
  } else if @game.puzzle().open_cells(@game.marks).is_empty() {
    "\nEvery cell is marked, but that isn't the hollow. Try check, undo or hint."
  } else {
    ""
  }
}

fn Session.picture(self) -> Text {
  stone = @game.specimen.stone
  if @in_color { slice.draw_in_color(stone, @game.specimen.seed) } else { slice.draw_plain(stone) }
}

fn paragraph(text: Str) -> Text {
  wrapping.at_spaces(text, 79.0, word => F64(word.size)).join("\n") + "\n"
}
