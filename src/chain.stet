// Finds a chain of deductions that settles one cell. Like a hint, it never sees the stone.
import ./deduce { Deduction, Reason }
import ./grid { Cell }
import ./puzzle { Marks, Puzzle }

// One deduction of a chain, with the marks that it starts from.
pub data Link { marks: Marks, deduction: Deduction }

// The marks have to be right, and to leave the cell open.
pub fn find(puzzle: Puzzle, marks: Marks, cell: Cell) -> List<Link> {
  reasons = one_or_two(puzzle, marks, cell) else needed_reasons(puzzle, marks, cell)
  link_up(puzzle, marks, reasons)
}

fn one_or_two(puzzle: Puzzle, marks: Marks, cell: Cell) -> List<Reason>? {
  if easiest_for(puzzle, marks, cell) is some(only) { return [only] }
  for first in deduce.all(puzzle, marks) {
    if easiest_for(puzzle, marked(marks, first), cell) is some(second) {
      return [first.reason, second]
    }
  }

  none
}

// Follows the hints until one deduction can settle the cell. On the way back, it keeps each of them
// only if the later ones fail without it.
fn needed_reasons(puzzle: Puzzle, marks: Marks, cell: Cell) -> List<Reason> {
  if easiest_for(puzzle, marks, cell) is some(last) { return [last] }
  first = deduce.next(puzzle, marks) else panic("right marks never stall the deductions")
  rest = needed_reasons(puzzle, marked(marks, first), cell)
  if settles(puzzle, marks, rest, cell) { rest } else { [first.reason] + rest }
}

fn easiest_for(puzzle: Puzzle, marks: Marks, cell: Cell) -> Reason? {
  deduce.all(puzzle, marks).first_where(deduction => deduction.cells.has(cell))?.reason
}

fn settles(puzzle: Puzzle, marks: Marks, reasons: [Reason], cell: Cell) -> Bool {
  [first, ..] = reasons else return marks.has(cell)
  deduction =
    deduction_by(puzzle, marks, first) else return settles(puzzle, marks, reasons[1..], cell)
  settles(puzzle, marked(marks, deduction), reasons[1..], cell)
}

fn link_up(puzzle: Puzzle, marks: Marks, reasons: [Reason]) -> List<Link> {
  [first, ..] = reasons else return []
  deduction = deduction_by(puzzle, marks, first) else panic("a reason that forces nothing is spare")
  [Link { marks, deduction }] + link_up(puzzle, marked(marks, deduction), reasons[1..])
}

// Returns none if the reason forces no open cell.
fn deduction_by(puzzle: Puzzle, marks: Marks, reason: Reason) -> Deduction? {
  deduce.all(puzzle, marks).first_where(deduction => deduction.reason == reason)
}

fn marked(marks: Marks, deduction: Deduction) -> Marks {
  var later = marks
  for cell in deduction.cells { later[cell] = deduction.mark }
  later
}
