// What each reason means, apart from the code that looks for it. The other proofs about deductions
// start from here. This is all for the prover, and none of it runs.
part of deduce

// The reason is true of the clues and the marks, and it's about this open cell.
pub spec fn applies(puzzle: Puzzle, marks: Marks, reason: Reason, cell: Cell) -> Bool {
  is_open(puzzle, marks, cell) and match reason {
    :near_sample(sample) => puzzle.samples.has(sample) and distance(sample.cell, cell) < sample.band
    :area_complete => found_count(puzzle, marks) == puzzle.area
    :last_wall(sample) => is_known(puzzle, marks, sample) and is_last_wall(marks, sample, cell)
    :on_way_inward(sample) =>
      puzzle.samples.has(sample) and is_near_every_end(puzzle, marks, sample, cell)
    :area_needs_room => room_without(puzzle, marks, cell) < puzzle.area
  }
}

pub spec fn are_the_forced(puzzle: Puzzle, marks: Marks, reason: Reason, cells: [Cell]) -> Bool {
  every cell: Cell { cells.has(cell) == applies(puzzle, marks, reason, cell) }
}

pub spec fn is_justified(puzzle: Puzzle, marks: Marks, deduction: Deduction) -> Bool {
  deduction.cells.size > 0
    and (deduction.mark == :rock) == (deduction.reason is :area_complete | :last_wall(_))
    and are_the_forced(puzzle, marks, deduction.reason, deduction.cells)
}

pub spec fn is_stalled(puzzle: Puzzle, marks: Marks) -> Bool {
  every reason: Reason, cell: Cell { not applies(puzzle, marks, reason, cell) }
}

pub spec fn is_open(puzzle: Puzzle, marks: Marks, cell: Cell) -> Bool {
  puzzle.grid.has(cell) and not marks.has(cell)
}

pub spec fn could_be_innermost(puzzle: Puzzle, marks: Marks, cell: Cell) -> Bool {
  (every sample in puzzle.samples {
    sample.band + distance(sample.cell, cell) >= puzzle.innermost
  })
    and every near: Cell {
      if distance(cell, near) < puzzle.innermost {
        puzzle.grid.has(near) and marks.get(near) != :rock
      }
    }
}

spec fn is_surrounded(puzzle: Puzzle, marks: Marks, cell: Cell) -> Bool {
  every near: Cell {
    if distance(cell, near) < puzzle.innermost { marks.get(near) == :hollow }
  }
}

pub spec fn is_known_innermost(puzzle: Puzzle, marks: Marks, cell: Cell) -> Bool {
  could_be_innermost(puzzle, marks, cell) and is_surrounded(puzzle, marks, cell)
}

spec fn found_count(puzzle: Puzzle, marks: Marks) -> Int {
  puzzle.grid.cells().count(cell => is_known_innermost(puzzle, marks, cell))
}

spec fn is_known(puzzle: Puzzle, marks: Marks, sample: Sample) -> Bool {
  puzzle.samples.has(sample)
    or (sample.band == puzzle.innermost and is_known_innermost(puzzle, marks, sample.cell))
}

spec fn is_last_wall(marks: Marks, sample: Sample, cell: Cell) -> Bool {
  distance(sample.cell, cell) == sample.band and every other: Cell {
    if distance(sample.cell, other) == sample.band and other != cell { marks.get(other) == :hollow }
  }
}

pub spec fn is_end(puzzle: Puzzle, marks: Marks, sample: Sample, end: Cell) -> Bool {
  could_be_innermost(puzzle, marks, end)
    and sample.band + distance(sample.cell, end) == puzzle.innermost
}

spec fn is_near_every_end(puzzle: Puzzle, marks: Marks, sample: Sample, cell: Cell) -> Bool {
  every end: Cell {
    if is_end(puzzle, marks, sample, end) { distance(end, cell) < puzzle.innermost }
  }
}

pub spec fn room_without(puzzle: Puzzle, marks: Marks, cell: Cell) -> Int {
  puzzle.grid.cells().count(
    spot => could_be_innermost(puzzle, marks, spot) and distance(spot, cell) >= puzzle.innermost
  )
}
