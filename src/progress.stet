// What each reason says, and why right marks never stall the deductions. This is all for the
// prover, and none of it runs.
part of deduce

// The reason is true of the clues and the marks, and it's about this open cell.
pub spec fn applies(puzzle: Puzzle, marks: Marks, reason: Reason, cell: Cell) -> Bool {
  is_open(puzzle, marks, cell) and match reason {
    :near_sample(sample) => puzzle.samples.has(sample) and distance(sample.cell, cell) < sample.band
    :area_complete => found_count(puzzle, marks) == puzzle.area
    :last_wall(sample) => is_known(puzzle, marks, sample) and is_last_wall(marks, sample, cell)
    :on_way_inward(sample) =>
      puzzle.samples.has(sample) and is_near_every_end(puzzle, marks, sample, cell)
    :area_needs_room => room_without(puzzle, marks, cell) < puzzle.area
  }
}

pub spec fn are_the_forced(puzzle: Puzzle, marks: Marks, reason: Reason, cells: [Cell]) -> Bool {
  every cell: Cell { cells.has(cell) == applies(puzzle, marks, reason, cell) }
}

pub spec fn is_justified(puzzle: Puzzle, marks: Marks, deduction: Deduction) -> Bool {
  deduction.cells.size > 0
    and (deduction.mark == :rock) == (deduction.reason is :area_complete | :last_wall(_))
    and are_the_forced(puzzle, marks, deduction.reason, deduction.cells)
}

pub spec fn is_stalled(puzzle: Puzzle, marks: Marks) -> Bool {
  every reason: Reason, cell: Cell { not applies(puzzle, marks, reason, cell) }
}

// A search among some of the reasons gives a justified deduction, unless none of them applies.
spec fn misses_nothing(
  puzzle: Puzzle,
  marks: Marks,
  outcome: Deduction?,
  is_tried: fn(Reason) -> Bool,
) -> Bool {
  if outcome is some(deduction) { return is_justified(puzzle, marks, deduction) }
  every reason: Reason, cell: Cell {
    not (is_tried(reason) and applies(puzzle, marks, reason, cell))
  }
}

// A try at one reason gives its deduction, unless it applies to no cell.
spec fn is_outcome_of(puzzle: Puzzle, marks: Marks, reason: Reason, outcome: Deduction?) -> Bool {
  if outcome is some(deduction) {
    return deduction.reason == reason and is_justified(puzzle, marks, deduction)
  }

  every cell: Cell { not applies(puzzle, marks, reason, cell) }
}

// The reason's sample, if it has one, is a real sample or a cell that's been found.
spec fn can_be_tried(puzzle: Puzzle, marks: Marks, reason: Reason) -> Bool {
  match reason {
    :near_sample(sample) | :on_way_inward(sample) => puzzle.samples.has(sample)
    :last_wall(sample) => is_known(puzzle, marks, sample)
    :area_complete | :area_needs_room => true
  }
}

// Whichever right marks have been made, some reason applies until the grid is full.
pub spec fn never_stalls(puzzle: Puzzle) -> Bool {
  every marks: Marks, bands: Bands, cell: Cell {
    if fits(puzzle, marks, bands) and is_stalled(puzzle, marks) { not is_open(puzzle, marks, cell) }
  }
}

pub spec fn is_open(puzzle: Puzzle, marks: Marks, cell: Cell) -> Bool {
  puzzle.grid.has(cell) and not marks.has(cell)
}

pub spec fn could_be_innermost(puzzle: Puzzle, marks: Marks, cell: Cell) -> Bool {
  (every sample in puzzle.samples {
    sample.band + distance(sample.cell, cell) >= puzzle.innermost
  })
    and every near: Cell {
      if distance(cell, near) < puzzle.innermost {
        puzzle.grid.has(near) and marks.get(near) != :rock
      }
    }
}

pub spec fn is_known_innermost(puzzle: Puzzle, marks: Marks, cell: Cell) -> Bool {
  could_be_innermost(puzzle, marks, cell) and is_surrounded(puzzle, marks, cell)
}

spec fn found_count(puzzle: Puzzle, marks: Marks) -> Int {
  puzzle.grid.cells().count(cell => is_known_innermost(puzzle, marks, cell))
}

spec fn is_known(puzzle: Puzzle, marks: Marks, sample: Sample) -> Bool {
  puzzle.samples.has(sample)
    or (sample.band == puzzle.innermost and is_known_innermost(puzzle, marks, sample.cell))
}

spec fn is_last_wall(marks: Marks, sample: Sample, cell: Cell) -> Bool {
  distance(sample.cell, cell) == sample.band and every other: Cell {
    if distance(sample.cell, other) == sample.band and other != cell { marks.get(other) == :hollow }
  }
}

pub spec fn is_end(puzzle: Puzzle, marks: Marks, sample: Sample, end: Cell) -> Bool {
  could_be_innermost(puzzle, marks, end)
    and sample.band + distance(sample.cell, end) == puzzle.innermost
}

spec fn is_near_every_end(puzzle: Puzzle, marks: Marks, sample: Sample, cell: Cell) -> Bool {
  every end: Cell {
    if is_end(puzzle, marks, sample, end) { distance(end, cell) < puzzle.innermost }
  }
}

pub spec fn room_without(puzzle: Puzzle, marks: Marks, cell: Cell) -> Int {
  puzzle.grid.cells().count(
    spot => could_be_innermost(puzzle, marks, spot) and distance(spot, cell) >= puzzle.innermost
  )
}

pub spec fn are_the_spots(puzzle: Puzzle, marks: Marks, spots: [Cell]) -> Bool {
  spots == puzzle.grid.cells().filter(cell => could_be_innermost(puzzle, marks, cell))
}

spec fn are_the_found(puzzle: Puzzle, marks: Marks, found: [Cell]) -> Bool {
  found.size == found_count(puzzle, marks)
    and every cell: Cell { found.has(cell) == is_known_innermost(puzzle, marks, cell) }
}

spec fn are_the_open(puzzle: Puzzle, marks: Marks, open: [Cell]) -> Bool {
  every cell: Cell { open.has(cell) == is_open(puzzle, marks, cell) }
}

proof fn count_of_filter(cells: [Cell], first: fn(Cell) -> Bool, second: fn(Cell) -> Bool) {
  claim cells.filter(first).filter(second).size == cells.count(cell => first(cell) and second(cell))

  if cells.size > 0 { count_of_filter(cells[..cells.size - 1], first, second) }
}

pub spec fn extends(later: Marks, earlier: Marks) -> Bool {
  every cell, _ in earlier { later.has(cell) }
}

// More right marks never take a reason away from a cell that's still open.
pub proof fn reasons_last(
  puzzle: Puzzle,
  bands: Bands,
  earlier: Marks,
  later: Marks,
  reason: Reason,
  cell: Cell,
) {
  require fits(puzzle, earlier, bands), fits(puzzle, later, bands), extends(later, earlier)
  require applies(puzzle, earlier, reason, cell), not later.has(cell)
  claim applies(puzzle, later, reason, cell)

  // Both sets of marks are right, so the later ones keep each earlier mark as it was.
  prove every near, mark in earlier { later.get(near) == mark }

  // The spots can only get fewer, which leaves fewer ends for a walk inward, and less room.
  prove every spot: Cell {
    if could_be_innermost(puzzle, later, spot) { could_be_innermost(puzzle, earlier, spot) }
  }

  surrounded_is_a_true_spot(puzzle, later, bands)

  // The found cells can only get more, and never more than the area.
  prove every spot: Cell {
    if is_known_innermost(puzzle, earlier, spot) { is_known_innermost(puzzle, later, spot) }
  }

  cells = puzzle.grid.cells()
  part_or_whole(
    cells,
    spot => is_known_innermost(puzzle, earlier, spot),
    spot => is_known_innermost(puzzle, later, spot),
  )
  part_or_whole(
    cells,
    spot => is_known_innermost(puzzle, later, spot),
    spot => bands.get(spot) == puzzle.innermost,
  )
}

proof fn surrounded_is_a_true_spot(puzzle: Puzzle, marks: Marks, bands: Bands) {
  require fits(puzzle, marks, bands)
  claim every cell: Cell {
    if is_surrounded(puzzle, marks, cell) {
      bands.get(cell) == puzzle.innermost and could_be_innermost(puzzle, marks, cell)
    }
  }

  surrounded_is_innermost(puzzle, marks, bands)
  bands_rise_slowly(bands)
}

// Right marks that stall the deductions include these.
spec fn is_in_every_stall(puzzle: Puzzle, marks: Marks) -> Bool {
  every stalled: Marks, bands: Bands {
    if fits(puzzle, stalled, bands) and is_stalled(puzzle, stalled) { extends(stalled, marks) }
  }
}

proof fn every_stall_has_the_samples(puzzle: Puzzle, marks: Marks) {
  require every cell, _ in marks {
    any sample in puzzle.samples { sample.cell == cell }
  }

  claim is_in_every_stall(puzzle, marks)

  prove every stalled: Marks, bands: Bands {
    if fits(puzzle, stalled, bands) and is_stalled(puzzle, stalled) {
      every sample in puzzle.samples {
        not applies(puzzle, stalled, :near_sample(sample), sample.cell) and stalled.has(sample.cell)
      }
    }
  }
}

proof fn every_stall_has_the_deduced(puzzle: Puzzle, marks: Marks, deduction: Deduction) {
  require every bands: Bands {
    if is_answer(puzzle, bands) { marks_agree(marks, bands) }
  }

  require is_in_every_stall(puzzle, marks), is_justified(puzzle, marks, deduction)
  claim every stalled: Marks, bands: Bands, cell: Cell {
    if fits(puzzle, stalled, bands) and is_stalled(puzzle, stalled) and deduction.cells.has(cell) {
      stalled.has(cell)
    }
  } by {
    if not stalled.has(cell) {
      reasons_last(puzzle, bands, marks, stalled, deduction.reason, cell)
    }
  }
}

pub spec fn names_a_true_sample(puzzle: Puzzle, reason: Reason) -> Bool {
  match reason {
    :near_sample(sample) | :last_wall(sample) | :on_way_inward(sample) =>
      puzzle.grid.has(sample.cell) and 1 <= sample.band <= puzzle.innermost
    :area_complete | :area_needs_room => true
  }
}

// While some answer fits the marks, a reason only speaks of cells that can be named.
pub proof fn reason_is_on_the_grid(puzzle: Puzzle, marks: Marks, reason: Reason, cell: Cell) {
  require any bands: Bands { fits(puzzle, marks, bands) }
  require applies(puzzle, marks, reason, cell)
  claim names_a_true_sample(puzzle, reason)
  claim if reason is :on_way_inward(sample) {
    any end: Cell { is_end(puzzle, marks, sample, end) }
  }

  prove every bands: Bands {
    if fits(puzzle, marks, bands) { samples_lead_to_spots(puzzle, marks) }
  } by {
    each_sample_leads_to_a_spot(puzzle, marks, bands)
  }
}

spec fn samples_lead_to_spots(puzzle: Puzzle, marks: Marks) -> Bool {
  every sample in puzzle.samples {
    puzzle.grid.has(sample.cell)
      and 1 <= sample.band <= puzzle.innermost
      and any end: Cell { is_end(puzzle, marks, sample, end) }
  }
}

proof fn each_sample_leads_to_a_spot(puzzle: Puzzle, marks: Marks, bands: Bands) {
  require fits(puzzle, marks, bands)
  claim samples_lead_to_spots(puzzle, marks)

  walk_inward(bands, puzzle.innermost, 1)
  prove every cell: Cell {
    if band_of(bands, cell) == puzzle.innermost { could_be_innermost(puzzle, marks, cell) }
  } by {
    bands_rise_slowly(bands)
  }
}

pub spec fn is_fully_drilled(puzzle: Puzzle, bands: Bands) -> Bool {
  every cell, band in bands { puzzle.samples.has(Sample { cell, band }) }
}

proof fn a_full_hollow_completes_the_area(puzzle: Puzzle, marks: Marks) {
  claim every bands: Bands, cell: Cell {
    if fits(puzzle, marks, bands)
        and is_open(puzzle, marks, cell)
        and (every hollow, _ in bands { marks.has(hollow) }) {
      applies(puzzle, marks, :area_complete, cell)
    }
  } by {
    surrounded_is_a_true_spot(puzzle, marks, bands)
    prove every spot: Cell {
      if bands.get(spot) == puzzle.innermost { is_surrounded(puzzle, marks, spot) }
    }
  }
}
