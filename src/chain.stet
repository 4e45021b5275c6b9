// Finds a chain of deductions that settles one cell. Like a hint, it never sees the stone.
part settling

import ./deduce { Deduction, Reason }
import ./grid { Cell }
import ./puzzle { Marks, Puzzle, is_answer, mark_all, marks_agree }
import ./stone { Bands }

// One deduction of a chain, with the marks that it starts from.
pub data Link { marks: Marks, deduction: Deduction }

pub fn find(puzzle: Puzzle, marks: Marks, cell: Cell) -> List<Link> {
  proved require are_right(puzzle, marks) and deduce.is_open(puzzle, marks, cell)
  proved require deduce.never_stalls(puzzle)
  claim is_chain(puzzle, marks, result, cell)
  claim has_no_spare(puzzle, marks, reasons_of(result), cell)
  claim is_short_if_possible(puzzle, marks, result.size, cell)

  reasons = one_or_two(puzzle, marks, cell) else needed_reasons(puzzle, marks, cell)
  link_up(puzzle, marks, reasons, cell)
}

fn one_or_two(puzzle: Puzzle, marks: Marks, cell: Cell) -> List<Reason>? {
  proved require are_right(puzzle, marks) and not marks.has(cell)
  claim if result is some(reasons) {
    reasons.size <= 2 and has_no_spare(puzzle, marks, reasons, cell)
  }

  claim every only: Reason {
    if can_settle(puzzle, marks, [only], cell) { result is some(reasons) and reasons.size == 1 }
  }

  claim every first: Reason, second: Reason {
    if can_settle(puzzle, marks, [first, second], cell) { result is not none }
  }

  proof one_reason(puzzle, marks, cell)
  if easiest_for(puzzle, marks, cell) is some(only) { return [only] }
  for first in deduce.all(puzzle, marks) {
    later = marked(puzzle, marks, first)
    proof one_reason(puzzle, later, cell)
    if easiest_for(puzzle, later, cell) is some(second) { return [first.reason, second] }

    proof no_second(puzzle, marks, first.reason, later, cell)
  }

  prove every first: Reason { leads_nowhere(puzzle, marks, first, cell) } by {
    if follows(puzzle, marks, first, marks) { no_second(puzzle, marks, first, marks, cell) }
  }

  none
}

// Follows the hints until one deduction can settle the cell. On the way back, it keeps each of them
// only if the later ones fail without it.
fn needed_reasons(puzzle: Puzzle, marks: Marks, cell: Cell) -> List<Reason> {
  proved require are_right(puzzle, marks) and deduce.is_open(puzzle, marks, cell)
  proved require deduce.never_stalls(puzzle)
  claim has_no_spare(puzzle, marks, result, cell)

  if easiest_for(puzzle, marks, cell) is some(last) { return [last] }
  first = deduce.next(puzzle, marks) else {
    prove false  // This step proves that the panic can't be reached.
    panic("right marks never stall the deductions")
  }

  later = marked(puzzle, marks, first)
  rest = needed_reasons(puzzle, later, cell)
  proof fewer_marks_spare_nothing(puzzle, marks, later, rest, cell)
  proof spares_after_the_first(puzzle, marks, first.reason, later, rest, cell)
  if settles(puzzle, marks, rest, cell) { rest } else { [first.reason] + rest }
}

fn easiest_for(puzzle: Puzzle, marks: Marks, cell: Cell) -> Reason? {
  claim if result is some(reason) {
    deduce.applies(puzzle, marks, reason, cell)
  } else {
    every reason: Reason { not deduce.applies(puzzle, marks, reason, cell) }
  }

  deduce.all(puzzle, marks).first_where(deduction => deduction.cells.has(cell))?.reason
}

fn settles(puzzle: Puzzle, marks: Marks, reasons: [Reason], cell: Cell) -> Bool {
  proved require are_right(puzzle, marks)
  claim result == can_settle(puzzle, marks, reasons, cell)

  [first, ..] = reasons else return marks.has(cell)
  later = if deduction_by(puzzle, marks, first) is some(deduction) {
    marked(puzzle, marks, deduction)
  } else {
    marks
  }

  proof take_the_first(puzzle, marks, first, later, reasons[1..], cell)
  settles(puzzle, later, reasons[1..], cell)
}

fn link_up(puzzle: Puzzle, marks: Marks, reasons: [Reason], cell: Cell) -> List<Link> {
  proved require are_right(puzzle, marks) and not marks.has(cell)
  proved require has_no_spare(puzzle, marks, reasons, cell)
  claim is_chain(puzzle, marks, result, cell)
  claim reasons_of(result) == reasons

  (first, rest) = (reasons[0], reasons[1..])
  deduction = deduction_by(puzzle, marks, first) else {
    proof spares_after_the_first(puzzle, marks, first, marks, rest, cell)
    prove false  // This step proves that the panic can't be reached.
    panic("a reason that forces nothing would be spare")
  }

  link = Link { marks, deduction }
  later = marked(puzzle, marks, deduction)
  proof spares_after_the_first(puzzle, marks, first, later, rest, cell)
  if later.has(cell) { return [link] }

  [link] + link_up(puzzle, later, rest, cell)
}

// Returns none if the reason forces no open cell.
fn deduction_by(puzzle: Puzzle, marks: Marks, reason: Reason) -> Deduction? {
  proved require are_right(puzzle, marks)
  claim if result is some(deduction) {
    deduction.reason == reason and is_sound(puzzle, marks, deduction)
  } else {
    follows(puzzle, marks, reason, marks)
  }

  deduce.all(puzzle, marks).first_where(deduction => deduction.reason == reason)
}

fn marked(puzzle: Puzzle, marks: Marks, deduction: Deduction) -> Marks {
  proved require is_sound(puzzle, marks, deduction)
  claim adds(marks, deduction, result)
  claim follows(puzzle, marks, deduction.reason, result)

  var later = marks
  mark_all(edit later, deduction.cells, deduction.mark)
  later
}
