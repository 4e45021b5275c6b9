// Why the deductions are sound. This is all for the prover, and none of it runs.
part of deduce

pub spec fn has_at_most_one_answer(puzzle: Puzzle) -> Bool {
  every a: Bands, b: Bands, cell: Cell {
    if is_answer(puzzle, a) and is_answer(puzzle, b) { a.has(cell) == b.has(cell) }
  }
}

// These bands are an answer that the marks still allow.
pub spec fn fits(puzzle: Puzzle, marks: Marks, bands: Bands) -> Bool {
  is_answer(puzzle, bands) and marks_agree(marks, bands)
}

pub spec fn holds_in(deduction: Deduction?, bands: Bands) -> Bool {
  made = deduction else return true
  every cell in made.cells { bands.has(cell) == (made.mark == :hollow) }
}

spec fn covers_innermost(puzzle: Puzzle, spots: [Cell], bands: Bands) -> Bool {
  (every cell, band in bands {
    if band == puzzle.innermost { spots.has(cell) }
  }) and spots.count(cell => bands.get(cell) == puzzle.innermost) == puzzle.area
}

// The found cells are in the innermost band, and if they're as many as its area, they're all of it.
spec fn found_rightly(puzzle: Puzzle, marks: Marks, found: [Cell], bands: Bands) -> Bool {
  (every cell in found { bands.get(cell) == puzzle.innermost })
    and (found.size != puzzle.area or every cell, _ in bands { marks.has(cell) })
}

proof fn bands_rise_slowly(bands: Bands) {
  require counts_steps_to_rock(bands)
  claim every a: Cell, b: Cell { band_of(bands, b) <= band_of(bands, a) + distance(a, b) }
}

// Stepping to the next band in, again and again, is a shortest way to the innermost band.
proof fn walk_inward(bands: Bands, innermost: Int, from_band: Int) {
  require counts_steps_to_rock(bands), leads_inward(bands, innermost)
  claim every cell, band in bands {
    if band >= from_band {
      any end: Cell {
        band_of(bands, end) == innermost and band + distance(cell, end) == innermost
      }
    }
  }

  decreases innermost - from_band

  if from_band < innermost { walk_inward(bands, innermost, from_band + 1) }
}

proof fn hollow_leads_to_a_spot(puzzle: Puzzle, spots: [Cell], bands: Bands) {
  require is_answer(puzzle, bands), covers_innermost(puzzle, spots, bands)
  claim every cell, band in bands {
    band >= 1 and any spot in spots {
      band_of(bands, spot) == puzzle.innermost and band + distance(cell, spot) == puzzle.innermost
    }
  }

  walk_inward(bands, puzzle.innermost, 1)
}

proof fn spots_cover_innermost(puzzle: Puzzle, marks: Marks, bands: Bands) {
  require fits(puzzle, marks, bands)
  claim every cell, band in bands {
    if band == puzzle.innermost { could_be_innermost(puzzle, marks, cell) }
  }

  // So no sample or rock can be too near a cell of the innermost band.
  bands_rise_slowly(bands)
}

proof fn surrounded_is_a_true_spot(puzzle: Puzzle, marks: Marks, bands: Bands) {
  require fits(puzzle, marks, bands)
  claim every cell: Cell {
    if is_surrounded(puzzle, marks, cell) {
      bands.get(cell) == puzzle.innermost and could_be_innermost(puzzle, marks, cell)
    }
  }

  bands_rise_slowly(bands)
}

// A part that's as large as the whole is all of it.
proof fn part_or_whole(cells: [Cell], in_part: fn(Cell) -> Bool, in_whole: fn(Cell) -> Bool) {
  require every cell in cells {
    if in_part(cell) { in_whole(cell) }
  }

  claim cells.count(in_part) <= cells.count(in_whole)
  claim if cells.count(in_part) == cells.count(in_whole) {
    every cell in cells {
      if in_whole(cell) { in_part(cell) }
    }
  }

  if cells.size > 0 { part_or_whole(cells[..cells.size - 1], in_part, in_whole) }
}

proof fn surrounded_spots_are_found(puzzle: Puzzle, marks: Marks, spots: [Cell], bands: Bands) {
  require fits(puzzle, marks, bands), covers_innermost(puzzle, spots, bands)
  claim found_rightly(
    puzzle,
    marks,
    spots.filter(spot => is_surrounded(puzzle, marks, spot)),
    bands,
  )

  surrounded_is_a_true_spot(puzzle, marks, bands)
  part_or_whole(
    spots,
    spot => is_surrounded(puzzle, marks, spot),
    spot => bands.get(spot) == puzzle.innermost,
  )
  hollow_leads_to_a_spot(puzzle, spots, bands)
}
