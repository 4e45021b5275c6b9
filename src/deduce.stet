// The program's own deductions. Each is one that a person can make from the clues and the marks, so
// the same ones serve to vet a puzzle and to give hints.
part soundness

import ./grid { Cell, distance }
import ./puzzle { Mark, Marks, Puzzle, Sample, is_answer, marks_agree }
import ./stone { Bands, band_of, counts_steps_to_rock, leads_inward }

// A spot is a cell where the innermost band could still lie.
pub type Reason =
  | near_sample(Sample)    // Hollow, being closer to the sample than its nearest rock.
  | area_complete          // Rock, as the whole innermost band is found, with the hollow around it.
  | last_wall(Sample)      // Rock, being the only place left for this band's nearest rock.
  | on_way_inward(Sample)  // Hollow, being in reach of every spot that the sample could lead to.
  | area_needs_room        // Hollow, as rock there would leave too few spots.

// Each of the cells is forced by itself, for the same reason.
pub data Deduction { cells: List<Cell>, mark: Mark, reason: Reason }

// Returns the easiest deduction that marks an open cell.
pub fn next(puzzle: Puzzle, marks: Marks) -> Deduction? {
  claim every bands: Bands {
    if fits(puzzle, marks, bands) { holds_in(result, bands) }
  }

  open = puzzle.open_cells(marks)
  if near_sample(puzzle, open) is some(deduction) { return deduction }

  spots = find_spots(puzzle, marks)
  found = found_among(puzzle, marks, spots)
  area_complete(puzzle, open, found)
    else last_wall(puzzle, marks, found)
    else on_way_inward(puzzle, open, spots)
    else area_needs_room(puzzle, open, spots)
}

// Says whether the deductions alone mark every cell.
pub fn can_finish(puzzle: Puzzle) -> Bool {
  claim if result { has_at_most_one_answer(puzzle) }

  var marks = puzzle.first_marks()
  while next(puzzle, marks) is some(deduction) {
    invariant every bands: Bands {
      if is_answer(puzzle, bands) { marks_agree(marks, bands) }
    }

    for cell in deduction.cells { marks[cell] = deduction.mark }
  }

  puzzle.open_cells(marks).is_empty()
}

pub fn find_spots(puzzle: Puzzle, marks: Marks) -> List<Cell> {
  claim every bands: Bands {
    if fits(puzzle, marks, bands) { covers_innermost(puzzle, result, bands) }
  } by {
    spots_cover_innermost(puzzle, marks, bands)
  }

  puzzle.grid.cells().filter(cell => is_spot(puzzle, marks, cell))
}

// Bands rise by at most one a step, so a spot can't be too near a sample, the rock or the edge.
fn is_spot(puzzle: Puzzle, marks: Marks, cell: Cell) -> Bool {
  puzzle.samples.all(sample => sample.band + sample.cell.steps_to(cell) >= puzzle.innermost)
    and cell.diamond(puzzle.reach()).all(near => puzzle.grid.has(near) and marks.get(near) != :rock)
}

// A cell is known to be in the innermost band once everything in its reach is marked hollow.
fn is_found(puzzle: Puzzle, marks: Marks, cell: Cell) -> Bool {
  claim result == is_surrounded(puzzle, marks, cell)

  cell.diamond(puzzle.reach()).all(near => marks.get(near) == :hollow)
}

pub fn found_among(puzzle: Puzzle, marks: Marks, spots: [Cell]) -> List<Cell> {
  claim every bands: Bands {
    if fits(puzzle, marks, bands) and covers_innermost(puzzle, spots, bands) {
      found_rightly(puzzle, marks, result, bands)
    }
  } by {
    surrounded_spots_are_found(puzzle, marks, spots, bands)
  }

  spots.filter(spot => is_found(puzzle, marks, spot))
}

// Returns the spots where a walk inward from the sample could end.
pub fn spots_inward_of(puzzle: Puzzle, spots: [Cell], sample: Sample) -> List<Cell> {
  spots.filter(spot => sample.band + sample.cell.steps_to(spot) == puzzle.innermost)
}

// Counts the spots that would be left if this cell were rock.
pub fn spots_left_by_rock(puzzle: Puzzle, spots: [Cell], cell: Cell) -> Int {
  spots.count(spot => spot.steps_to(cell) > puzzle.reach())
}

fn near_sample(puzzle: Puzzle, open: [Cell]) -> Deduction? {
  claim every bands: Bands {
    if is_answer(puzzle, bands) { holds_in(result, bands) }
  }

  for sample in puzzle.samples {
    cells = open.filter(cell => sample.cell.steps_to(cell) < sample.band)
    if not cells.is_empty() {
      return Deduction { cells, mark: :hollow, reason: :near_sample(sample) }
    }
  }

  none
}

fn area_complete(puzzle: Puzzle, open: [Cell], found: [Cell]) -> Deduction? {
  if open.is_empty() or found.size != puzzle.area { return none }
  Deduction { cells: open, mark: :rock, reason: :area_complete }
}

// A cell that's been found to be in the innermost band is as good as a sample.
fn last_wall(puzzle: Puzzle, marks: Marks, found: [Cell]) -> Deduction? {
  claim every bands: Bands {
    if fits(puzzle, marks, bands) and found_rightly(puzzle, marks, found, bands) {
      holds_in(result, bands)
    }
  }

  known = puzzle.samples + found.map(cell => Sample { cell, band: puzzle.innermost })
  for sample in known {
    if last_wall_of(puzzle, marks, sample) is some(cell) {
      return Deduction { cells: [cell], mark: :rock, reason: :last_wall(sample) }
    }
  }

  none
}

fn last_wall_of(puzzle: Puzzle, marks: Marks, sample: Sample) -> Cell? {
  claim every bands: Bands {
    if fits(puzzle, marks, bands)
        and bands.get(sample.cell) == sample.band
        and result is some(rock) {
      not bands.has(rock)
    }
  }

  walls = sample.cell.diamond(sample.band).filter(cell => marks.get(cell) != :hollow)
  [wall] = walls else return none
  if puzzle.grid.has(wall) and not marks.has(wall) { wall } else { none }
}

fn on_way_inward(puzzle: Puzzle, open: [Cell], spots: [Cell]) -> Deduction? {
  claim every bands: Bands {
    if is_answer(puzzle, bands) and covers_innermost(puzzle, spots, bands) {
      holds_in(result, bands)
    }
  } by {
    hollow_leads_to_a_spot(puzzle, spots, bands)
  }

  for sample in puzzle.samples {
    ends = spots_inward_of(puzzle, spots, sample)
    cells = open.filter(cell => ends.all(end => end.steps_to(cell) <= puzzle.reach()))
    if not cells.is_empty() {
      return Deduction { cells, mark: :hollow, reason: :on_way_inward(sample) }
    }
  }

  none
}

fn area_needs_room(puzzle: Puzzle, open: [Cell], spots: [Cell]) -> Deduction? {
  claim every bands: Bands {
    if is_answer(puzzle, bands) and covers_innermost(puzzle, spots, bands) {
      holds_in(result, bands)
    }
  }

  cells = open.filter(cell => spots_left_by_rock(puzzle, spots, cell) < puzzle.area)
  if cells.is_empty() { return none }
  Deduction { cells, mark: :hollow, reason: :area_needs_room }
}
