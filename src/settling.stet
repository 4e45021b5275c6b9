// What makes a chain true, and what makes a deduction spare. This is all for the prover, and none
// of it runs.
part of chain

// The puzzle has an answer, and every answer agrees with the marks.
pub spec fn are_right(puzzle: Puzzle, marks: Marks) -> Bool {
  (any bands: Bands { is_answer(puzzle, bands) }) and every bands: Bands {
    if is_answer(puzzle, bands) { marks_agree(marks, bands) }
  }
}

// The deduction's reason is true of the marks, and no answer has its cells otherwise.
pub spec fn is_sound(puzzle: Puzzle, marks: Marks, deduction: Deduction) -> Bool {
  are_right(puzzle, marks)
    and deduce.is_justified(puzzle, marks, deduction)
    and every bands: Bands {
      if is_answer(puzzle, bands) { deduce.holds_in(deduction, bands) }
    }
}

spec fn adds(marks: Marks, deduction: Deduction, later: Marks) -> Bool {
  every cell: Cell {
    later.get(cell)
      == if deduction.cells.has(cell) { some(deduction.mark) } else { marks.get(cell) }
  }
}

// Each deduction rests on just the starting marks and those before it, and the last settles the
// cell.
pub spec fn is_chain(puzzle: Puzzle, start: Marks, links: [Link], cell: Cell) -> Bool {
  links.size > 0
    and identical(links[0].marks, start)
    and (every link in links { is_sound(puzzle, link.marks, link.deduction) })
    and (every at in 1..links.size {
      adds(links[at - 1].marks, links[at - 1].deduction, links[at].marks)
    })
    and links[links.size - 1].deduction.cells.has(cell)
}

// The later marks are right, and each of them was there already or is forced by the reason.
spec fn could_follow(puzzle: Puzzle, marks: Marks, reason: Reason, later: Marks) -> Bool {
  are_right(puzzle, later) and every cell, _ in later {
    marks.has(cell) or deduce.applies(puzzle, marks, reason, cell)
  }
}

// There's some way to settle the cell by these reasons, taken in order.
pub spec fn can_settle(puzzle: Puzzle, marks: Marks, reasons: [Reason], cell: Cell) -> Bool {
  if marks.has(cell) { return true }
  if reasons.size == 0 { return false }
  deduce.applies(puzzle, marks, reasons[0], cell) or any later: Marks {
    could_follow(puzzle, marks, reasons[0], later) and can_settle(puzzle, later, reasons[1..], cell)
  }
}

pub spec fn has_no_spare(puzzle: Puzzle, marks: Marks, reasons: [Reason], cell: Cell) -> Bool {
  can_settle(puzzle, marks, reasons, cell)
    and every at in 0..reasons.size { not can_settle(puzzle, marks, reasons.without(at), cell) }
}

// A chain of this length has one deduction if one will do, and at most two if two will.
pub spec fn is_short_if_possible(puzzle: Puzzle, marks: Marks, length: Int, cell: Cell) -> Bool {
  every first: Reason, second: Reason {
    (length == 1 or not can_settle(puzzle, marks, [first], cell))
      and (length <= 2 or not can_settle(puzzle, marks, [first, second], cell))
  }
}

pub spec fn reasons_of(links: [Link]) -> [Reason] { links.map(link => link.deduction.reason) }

// Reasons that settle a cell still do so after more right marks.
proof fn more_marks_settle(
  puzzle: Puzzle,
  fewer: Marks,
  more: Marks,
  reasons: [Reason],
  cell: Cell,
) {
  require are_right(puzzle, fewer), are_right(puzzle, more), deduce.extends(more, fewer)
  claim if can_settle(puzzle, fewer, reasons, cell) { can_settle(puzzle, more, reasons, cell) }

  if reasons.size > 0 { more_marks_force(puzzle, fewer, more, reasons[0]) }
}

proof fn more_marks_force(puzzle: Puzzle, fewer: Marks, more: Marks, reason: Reason) {
  require are_right(puzzle, fewer), are_right(puzzle, more), deduce.extends(more, fewer)
  claim every cell: Cell {
    if deduce.applies(puzzle, fewer, reason, cell) and not more.has(cell) {
      deduce.applies(puzzle, more, reason, cell)
    }
  }

  prove every bands: Bands, cell: Cell {
    if is_answer(puzzle, bands)
        and deduce.applies(puzzle, fewer, reason, cell)
        and not more.has(cell) {
      deduce.applies(puzzle, more, reason, cell)
    }
  } by {
    deduce.reasons_last(puzzle, bands, fewer, more, reason, cell)
  }
}

// The later marks are right, and add every cell that the reason forces.
spec fn follows(puzzle: Puzzle, marks: Marks, reason: Reason, later: Marks) -> Bool {
  are_right(puzzle, later) and every cell: Cell {
    later.has(cell) == (marks.has(cell) or deduce.applies(puzzle, marks, reason, cell))
  }
}

// So nothing is lost by marking all that a reason forces.
proof fn take_the_first(
  puzzle: Puzzle,
  marks: Marks,
  first: Reason,
  later: Marks,
  rest: [Reason],
  cell: Cell,
) {
  require follows(puzzle, marks, first, later)
  claim can_settle(puzzle, marks, [first] + rest, cell) == can_settle(puzzle, later, rest, cell)

  prove every other: Marks {
    if could_follow(puzzle, marks, first, other) and can_settle(puzzle, other, rest, cell) {
      can_settle(puzzle, later, rest, cell)
    }
  } by {
    more_marks_settle(puzzle, other, later, rest, cell)
  }
}

// A chain has no spare if its first reason is needed, and the rest has none after it.
proof fn spares_after_the_first(
  puzzle: Puzzle,
  marks: Marks,
  first: Reason,
  later: Marks,
  rest: [Reason],
  cell: Cell,
) {
  require follows(puzzle, marks, first, later)
  claim has_no_spare(puzzle, marks, [first] + rest, cell)
    == (has_no_spare(puzzle, later, rest, cell) and not can_settle(puzzle, marks, rest, cell))

  reasons = [first] + rest
  take_the_first(puzzle, marks, first, later, rest, cell)
  prove every at in 0..rest.size {
    can_settle(puzzle, marks, reasons.without(at + 1), cell)
      == can_settle(puzzle, later, rest.without(at), cell)
  }
}

// A reason that's needed after more marks is needed without them too.
proof fn fewer_marks_spare_nothing(
  puzzle: Puzzle,
  fewer: Marks,
  more: Marks,
  reasons: [Reason],
  cell: Cell,
) {
  require are_right(puzzle, fewer), are_right(puzzle, more), deduce.extends(more, fewer)
  require has_no_spare(puzzle, more, reasons, cell)
  claim if can_settle(puzzle, fewer, reasons, cell) { has_no_spare(puzzle, fewer, reasons, cell) }

  prove every at in 0..reasons.size {
    not can_settle(puzzle, fewer, reasons.without(at), cell)
  } by {
    more_marks_settle(puzzle, fewer, more, reasons.without(at), cell)
  }
}

// One reason settles an open cell just when it applies to it, and then it isn't spare.
proof fn one_reason(puzzle: Puzzle, marks: Marks, cell: Cell) {
  require not marks.has(cell)
  claim every reason: Reason {
    can_settle(puzzle, marks, [reason], cell) == deduce.applies(puzzle, marks, reason, cell)
      and has_no_spare(puzzle, marks, [reason], cell) == deduce.applies(puzzle, marks, reason, cell)
  }
}

spec fn leads_nowhere(puzzle: Puzzle, marks: Marks, first: Reason, cell: Cell) -> Bool {
  every second: Reason { not can_settle(puzzle, marks, [first, second], cell) }
}

proof fn no_second(puzzle: Puzzle, marks: Marks, first: Reason, later: Marks, cell: Cell) {
  require follows(puzzle, marks, first, later)
  require every second: Reason { not can_settle(puzzle, later, [second], cell) }
  claim leads_nowhere(puzzle, marks, first, cell)

  prove every second: Reason { not can_settle(puzzle, marks, [first, second], cell) } by {
    take_the_first(puzzle, marks, first, later, [second], cell)
  }
}
