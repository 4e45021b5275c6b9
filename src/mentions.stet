// Why a hint can name every cell that its reason mentions. This is all for the prover, and none of
// it runs.
part of deduce

pub spec fn names_a_true_sample(puzzle: Puzzle, reason: Reason) -> Bool {
  match reason {
    :near_sample(sample) | :last_wall(sample) | :on_way_inward(sample) =>
      puzzle.grid.has(sample.cell) and 1 <= sample.band <= puzzle.innermost
    :area_complete | :area_needs_room => true
  }
}

// While some answer fits the marks, a reason only speaks of cells that can be named.
pub proof fn reason_is_on_the_grid(puzzle: Puzzle, marks: Marks, reason: Reason, cell: Cell) {
  require any bands: Bands { fits(puzzle, marks, bands) }
  require applies(puzzle, marks, reason, cell)
  claim names_a_true_sample(puzzle, reason)
  claim if reason is :on_way_inward(sample) {
    any end: Cell { is_end(puzzle, marks, sample, end) }
  }

  prove every bands: Bands {
    if fits(puzzle, marks, bands) { samples_lead_to_spots(puzzle, marks) }
  } by {
    spots_cover_innermost(puzzle, marks, bands)
    walk_inward(bands, puzzle.innermost, 1)
  }
}

spec fn samples_lead_to_spots(puzzle: Puzzle, marks: Marks) -> Bool {
  every sample in puzzle.samples {
    puzzle.grid.has(sample.cell)
      and 1 <= sample.band <= puzzle.innermost
      and any end: Cell { is_end(puzzle, marks, sample, end) }
  }
}
