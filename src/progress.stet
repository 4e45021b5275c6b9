// Why right marks never stall the deductions: the search misses no reason that applies, and more
// marks never take a reason away. This is all for the prover, and none of it runs.
part of deduce

// Whichever right marks have been made, some reason applies until the grid is full.
pub spec fn never_stalls(puzzle: Puzzle) -> Bool {
  every marks: Marks, bands: Bands, cell: Cell {
    if fits(puzzle, marks, bands) and is_stalled(puzzle, marks) { not is_open(puzzle, marks, cell) }
  }
}

// A search among some of the reasons gives a justified deduction, unless none of them applies.
spec fn misses_nothing(
  puzzle: Puzzle,
  marks: Marks,
  outcome: Deduction?,
  is_tried: fn(Reason) -> Bool,
) -> Bool {
  if outcome is some(deduction) { return is_justified(puzzle, marks, deduction) }
  every reason: Reason, cell: Cell {
    not (is_tried(reason) and applies(puzzle, marks, reason, cell))
  }
}

// A try at one reason gives its deduction, unless it applies to no cell.
spec fn is_outcome_of(puzzle: Puzzle, marks: Marks, reason: Reason, outcome: Deduction?) -> Bool {
  if outcome is some(deduction) {
    return deduction.reason == reason and is_justified(puzzle, marks, deduction)
  }

  every cell: Cell { not applies(puzzle, marks, reason, cell) }
}

// The reason's sample, if it has one, is a real sample or a cell that's been found.
spec fn can_be_tried(puzzle: Puzzle, marks: Marks, reason: Reason) -> Bool {
  match reason {
    :near_sample(sample) | :on_way_inward(sample) => puzzle.samples.has(sample)
    :last_wall(sample) => is_known(puzzle, marks, sample)
    :area_complete | :area_needs_room => true
  }
}

pub spec fn are_the_spots(puzzle: Puzzle, marks: Marks, spots: [Cell]) -> Bool {
  spots == puzzle.grid.cells().filter(cell => could_be_innermost(puzzle, marks, cell))
}

spec fn are_the_found(puzzle: Puzzle, marks: Marks, found: [Cell]) -> Bool {
  found.size == found_count(puzzle, marks)
    and every cell: Cell { found.has(cell) == is_known_innermost(puzzle, marks, cell) }
}

spec fn are_the_open(puzzle: Puzzle, marks: Marks, open: [Cell]) -> Bool {
  every cell: Cell { open.has(cell) == is_open(puzzle, marks, cell) }
}

proof fn count_of_filter(cells: [Cell], first: fn(Cell) -> Bool, second: fn(Cell) -> Bool) {
  claim cells.filter(first).filter(second).size == cells.count(cell => first(cell) and second(cell))

  if cells.size > 0 { count_of_filter(cells[..cells.size - 1], first, second) }
}

pub spec fn extends(later: Marks, earlier: Marks) -> Bool {
  every cell, _ in earlier { later.has(cell) }
}

// More right marks never take a reason away from a cell that's still open.
pub proof fn reasons_last(
  puzzle: Puzzle,
  bands: Bands,
  earlier: Marks,
  later: Marks,
  reason: Reason,
  cell: Cell,
) {
  require fits(puzzle, earlier, bands), fits(puzzle, later, bands), extends(later, earlier)
  require applies(puzzle, earlier, reason, cell), not later.has(cell)
  claim applies(puzzle, later, reason, cell)

  // Both sets of marks are right, so the later ones keep each earlier mark as it was.
  prove every near, mark in earlier { later.get(near) == mark }

  // The spots can only get fewer, which leaves fewer ends for a walk inward, and less room.
  prove every spot: Cell {
    if could_be_innermost(puzzle, later, spot) { could_be_innermost(puzzle, earlier, spot) }
  }

  surrounded_is_a_true_spot(puzzle, later, bands)

  // The found cells can only get more, and never more than the area.
  prove every spot: Cell {
    if is_known_innermost(puzzle, earlier, spot) { is_known_innermost(puzzle, later, spot) }
  }

  cells = puzzle.grid.cells()
  part_or_whole(
    cells,
    spot => is_known_innermost(puzzle, earlier, spot),
    spot => is_known_innermost(puzzle, later, spot),
  )
  part_or_whole(
    cells,
    spot => is_known_innermost(puzzle, later, spot),
    spot => bands.get(spot) == puzzle.innermost,
  )
}

// Right marks that stall the deductions include these.
spec fn is_in_every_stall(puzzle: Puzzle, marks: Marks) -> Bool {
  every stalled: Marks, bands: Bands {
    if fits(puzzle, stalled, bands) and is_stalled(puzzle, stalled) { extends(stalled, marks) }
  }
}

proof fn every_stall_has_the_samples(puzzle: Puzzle, marks: Marks) {
  require every cell, _ in marks {
    any sample in puzzle.samples { sample.cell == cell }
  }

  claim is_in_every_stall(puzzle, marks)

  prove every stalled: Marks, bands: Bands {
    if fits(puzzle, stalled, bands) and is_stalled(puzzle, stalled) {
      every sample in puzzle.samples {
        not applies(puzzle, stalled, :near_sample(sample), sample.cell) and stalled.has(sample.cell)
      }
    }
  }
}

proof fn every_stall_has_the_deduced(puzzle: Puzzle, marks: Marks, deduction: Deduction) {
  require every bands: Bands {
    if is_answer(puzzle, bands) { marks_agree(marks, bands) }
  }

  require is_in_every_stall(puzzle, marks), is_justified(puzzle, marks, deduction)
  claim every stalled: Marks, bands: Bands, cell: Cell {
    if fits(puzzle, stalled, bands) and is_stalled(puzzle, stalled) and deduction.cells.has(cell) {
      stalled.has(cell)
    }
  } by {
    if not stalled.has(cell) {
      reasons_last(puzzle, bands, marks, stalled, deduction.reason, cell)
    }
  }
}

pub spec fn is_fully_drilled(puzzle: Puzzle, bands: Bands) -> Bool {
  every cell, band in bands { puzzle.samples.has(Sample { cell, band }) }
}

proof fn a_full_hollow_completes_the_area(puzzle: Puzzle, marks: Marks) {
  claim every bands: Bands, cell: Cell {
    if fits(puzzle, marks, bands)
        and is_open(puzzle, marks, cell)
        and (every hollow, _ in bands { marks.has(hollow) }) {
      applies(puzzle, marks, :area_complete, cell)
    }
  } by {
    surrounded_is_a_true_spot(puzzle, marks, bands)
    prove every spot: Cell {
      if bands.get(spot) == puzzle.innermost { is_surrounded(puzzle, marks, spot) }
    }
  }
}
