// Reads the lines that the solver types.
import printf
import ./generate { StoneSize }
import ./grid { Cell, Grid, rectangle }
import ./hint { Extent }
import ./puzzle { Mark }

pub type Command =
  | mark(List<Cell>, Mark?)
  | new(StoneSize?, u64?, Int?)
  | undo
  | hint(Extent)
  | nudge
  | why(Cell, u64?)
  | spots
  | check
  | reveal
  | show
  | rules
  | help
  | quit

pub data BadCommand { message: Text }

pub const help = """
  hollow CELLS       (h) mark cells as hollow, shown as o
  rock CELLS         (r) mark cells as rock, shown as #
  clear CELLS        (c) remove their marks
  undo               (u) take back the last change
  hint               explain one forced cell, and mark it
  hint all           the same, but mark every cell that its reason forces
  nudge              only name the deduction that hint would use
  why CELL           outline the deductions that settle that cell
  why CELL N         explain deduction N of that outline
  spots              star the cells where the innermost band could still lie
  check              count the wrong marks
  reveal             give up, and see the stone
  show               print the grid again
  new [SIZE] [SEED]  cut another stone: small, medium or large
  new [SIZE] [SEED] samples N
                     the same, but with exactly N samples
  rules              print the rules
  quit               (q) leave

  new drops your marks, even on the same stone, and undo can't bring them back.

  CELLS is any number of these:
    c4     one cell
    a1-c2  the rectangle with those corners
    d5+2   the diamond of cells within 2 steps of D5
    rest   every cell that has no mark yet
  """

// The word "rest" stands for the open cells.
pub fn parse(line: Str, grid: Grid, open: [Cell]) -> Command {
  plain = line.lower_ascii().replace(",", " ")
  words = plain.words().list()
  match words {
    ["hollow" | "h", ..] => :mark(parse_cells(words[1..], grid, open), :hollow)
    ["rock" | "r", ..] => :mark(parse_cells(words[1..], grid, open), :rock)
    ["clear" | "c", ..] => :mark(parse_cells(words[1..], grid, open), none)
    ["new", ..] => parse_new(words[1..])
    ["why", ..] => parse_why(words[1..], grid)
    ["undo" | "u"] => :undo
    ["hint"] => :hint(:one_cell)
    ["hint", "all"] => :hint(:all_cells)
    ["nudge"] => :nudge
    ["spots"] => :spots
    ["check"] => :check
    ["reveal"] => :reveal
    ["show"] | [] => :show
    ["rules"] => :rules
    ["help" | "?"] => :help
    ["quit" | "q" | "exit"] => :quit
    else => fail BadCommand { message: "That isn't a command. Type help for the list." }
  }
}

fn parse_cells(words: [Str], grid: Grid, open: [Cell]) -> List<Cell> {
  if words.is_empty() { fail BadCommand { message: "Which cells? {cell_advice}" } }
  var cells = List<Cell>()
  for word in words {
    cells += cells_named(word, grid, open) else fail not_on_grid(word, cell_advice)
  }

  cells
}

const cell_advice = "Name them like c4, a1-c2, d5+2 or rest."

fn not_on_grid(word: Str, advice: Str) -> BadCommand {
  BadCommand { message: "I can't find {printf.replace_control_chars(word)} on this grid. {advice}" }
}

fn cells_named(word: Str, grid: Grid, open: [Cell]) -> List<Cell>? {
  if word == "rest" { return open }
  if word.cut('-') is (from, some(to)) {
    return rectangle(try grid.cell_named(from), try grid.cell_named(to))
  }

  (name, digits) = word.cut('+')
  center = try grid.cell_named(name)
  steps = try (digits else "0").to_u64()
  grid.cells().filter(cell => center.steps_to(cell) <= steps)
}

fn parse_why(words: [Str], grid: Grid) -> Command {
  [name, ..] = words else fail BadCommand { message: "Which cell? {why_advice}" }
  cell = grid.cell_named(name) else fail not_on_grid(name, why_advice)
  match words {
    [_] => :why(cell, none)
    [_, digits] if digits.to_u64() is some(number) => :why(cell, number)
    else => fail BadCommand {
      message: "Only a deduction's number can follow the cell, as in: why c4 2",
    }
  }
}

const why_advice = "Give why just one cell, as in: why c4"

fn parse_new(words: [Str]) -> Command {
  at = words.find_where(word => word == "samples") else words.size
  has_seed = words[..at].any(word => word.to_u64() is not none)
  count = parse_sample_count(words[at..], has_seed)
  match words[..at] {
    [] => :new(none, none, count)
    [word] if StoneSize.from_name(word) is some(size) => :new(size, none, count)
    [word] if word.to_u64() is some(seed) => :new(none, seed, count)
    [first, second] if StoneSize.from_name(first) is some(size) and second.to_u64() is some(seed) =>
      :new(size, seed, count)
    else => fail BadCommand {
      message: "Give new a size (small, medium or large), a seed, or both, as in: new medium 7",
    }
  }
}

// Reads the word "samples" and all that follows it, if there is such a word. With no seed, a number
// below 1 is let through, to be refused like any other that's outside the size's range.
fn parse_sample_count(words: [Str], has_seed: Bool) -> Int? {
  match words {
    [] => none
    [_, digits] if digits.to_int() is some(count) and (count >= 1 or not has_seed) => count
    else => fail BadCommand {
      message: "End the line with samples and one whole number from 1, as in: new samples 10",
    }
  }
}
