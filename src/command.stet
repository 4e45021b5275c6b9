// Reads the lines that the solver types.
import printf
import ./grid { Cell, Grid, rectangle }
import ./hint { Extent }
import ./puzzle { Mark }
import ./request { Request, StoneSize }

pub type Command =
  | mark(List<Cell>, Mark?)
  | new(Request)
  | undo
  | hint(Extent)
  | nudge
  | why(Cell, u64?)
  | spots
  | check
  | reveal
  | show
  | rules
  | help
  | quit

pub data BadCommand { message: Text }

pub const help = """
  hollow CELLS       (h) mark cells as hollow, shown as o
  rock CELLS         (r) mark cells as rock, shown as #
  clear CELLS        (c) remove their marks
  undo               (u) take back the last change
  hint               explain one forced cell, and mark it
  hint all           the same, but mark every cell that its reason forces
  nudge              only name the deduction that hint would use
  why CELL           outline the deductions that settle that cell
  why CELL N         explain deduction N of that outline
  spots              star the cells where the innermost band could still lie
  check              count the wrong marks
  reveal             give up, and see the stone
  show               print the grid again
  new [SIZE] [SEED]  cut another stone: small, medium or large
  new [SIZE] [SEED] samples N
                     the same, but with exactly N samples
  rules              print the rules
  quit               (q) leave

  new drops your marks, even on the same stone, and undo can't bring them back.

  CELLS is any number of these:
    c4     one cell
    a1-c2  the rectangle with those corners
    d5+2   the diamond of cells within 2 steps of D5
    rest   every cell that has no mark yet
  """

// The word "rest" stands for the open cells, and `new` keeps this size unless it names another.
pub fn parse(line: Str, grid: Grid, open: [Cell], size: StoneSize) -> Command {
  plain = line.lower_ascii().replace(",", " ")
  words = plain.words().list()
  match words {
    ["hollow" | "h", ..] => :mark(parse_cells(words[1..], grid, open), :hollow)
    ["rock" | "r", ..] => :mark(parse_cells(words[1..], grid, open), :rock)
    ["clear" | "c", ..] => :mark(parse_cells(words[1..], grid, open), none)
    ["new", ..] => :new(parse_request(words[1..], size))
    ["why", ..] => parse_why(words[1..], grid)
    ["undo" | "u"] => :undo
    ["hint"] => :hint(:one_cell)
    ["hint", "all"] => :hint(:all_cells)
    ["nudge"] => :nudge
    ["spots"] => :spots
    ["check"] => :check
    ["reveal"] => :reveal
    ["show"] | [] => :show
    ["rules"] => :rules
    ["help" | "?"] => :help
    ["quit" | "q" | "exit"] => :quit
    else => fail BadCommand { message: "That isn't a command. Type help for the list." }
  }
}

fn parse_cells(words: [Str], grid: Grid, open: [Cell]) -> List<Cell> {
  if words.is_empty() { fail BadCommand { message: "Which cells? {cell_advice}" } }
  var cells = List<Cell>()
  for word in words {
    cells += cells_named(word, grid, open) else fail not_on_grid(word, cell_advice)
  }

  cells
}

const cell_advice = "Name them like c4, a1-c2, d5+2 or rest."

fn not_on_grid(word: Str, advice: Str) -> BadCommand {
  BadCommand { message: "I can't find {printf.replace_control_chars(word)} on this grid. {advice}" }
}

fn cells_named(word: Str, grid: Grid, open: [Cell]) -> List<Cell>? {
  if word == "rest" { return open }
  if word.cut('-') is (from, some(to)) {
    return rectangle(try grid.cell_named(from), try grid.cell_named(to))
  }

  (name, digits) = word.cut('+')
  center = try grid.cell_named(name)
  steps = try (digits else "0").to_u64()
  grid.cells().filter(cell => center.steps_to(cell) <= steps)
}

fn parse_why(words: [Str], grid: Grid) -> Command {
  [name, ..] = words else fail BadCommand { message: "Which cell? {why_advice}" }
  cell = grid.cell_named(name) else fail not_on_grid(name, why_advice)
  match words {
    [_] => :why(cell, none)
    [_, digits] if digits.to_u64() is some(number) => :why(cell, number)
    else => fail BadCommand {
      message: "Only a deduction's number can follow the cell, as in: why c4 2",
    }
  }
}

const why_advice = "Give why just one cell, as in: why c4"

// A mistake in the number of samples is named before one in the words ahead of it.
fn parse_request(words: [Str], size: StoneSize) -> Request {
  at = words.find_where(word => word == "samples") else words.size
  stone_words = words[..at]
  request = Request {
    size: stone_words.filter_map(word => StoneSize.from_name(word)).first() else size,
    seed: stone_words.filter_map(word => word.to_u64()).first(),
    sample_count: parse_sample_count(words[at..]),
  }

  if not request.is_well_formed() { fail BadCommand { message: sample_advice } }
  if not is_size_then_seed(stone_words) { fail BadCommand { message: stone_advice } }
  request
}

// Reads the word "samples" and all that follows it, if there is such a word.
fn parse_sample_count(words: [Str]) -> Int? {
  match words {
    [] => none
    [_, digits] if digits.to_int() is some(count) => count
    else => fail BadCommand { message: sample_advice }
  }
}

// Either may be left out.
fn is_size_then_seed(words: [Str]) -> Bool {
  match words {
    [] => true
    [word] => StoneSize.from_name(word) is not none or word.to_u64() is not none
    [size, seed] => StoneSize.from_name(size) is not none and seed.to_u64() is not none
    else => false
  }
}

const stone_advice =
  "Give new a size (small, medium or large), a seed, or both, as in: new medium 7"

const sample_advice = "End the line with samples and one whole number from 1, as in: new samples 10"
