// The program's own deductions. Each is one that a person can make from the clues and the marks, so
// the same ones serve to vet a puzzle and to give hints.
//
// Each reason has a `try_` function, which returns its deduction if it forces any open cell. A
// reason that's about one sample also has a `first_` function, which tries each sample in turn.
//
// trial.stet is a quick copy of these deductions, so any change to what they force has to be made
// there too. trial.tests compares the two.
part meanings, mentions, progress, soundness

import ./grid { Cell, distance }
import ./puzzle { Mark, Marks, Puzzle, Sample, is_answer, marks_agree }
import ./stone { Bands, band_of, counts_steps_to_rock, leads_inward }

// A spot is a cell where the innermost band could still lie.
pub type Reason =
  | near_sample(Sample)    // Hollow, being closer to the sample than its nearest rock.
  | area_complete          // Rock, as the whole innermost band is found, with the hollow around it.
  | last_wall(Sample)      // Rock, being the only place left for this band's nearest rock.
  | on_way_inward(Sample)  // Hollow, being in reach of every spot that the sample could lead to.
  | area_needs_room        // Hollow, as rock there would leave too few spots.

// Each of the cells is forced by itself, for the same reason.
pub data Deduction { cells: List<Cell>, mark: Mark, reason: Reason }

// Returns the easiest deduction that marks an open cell.
//
// This repeats the order of `reasons_to_try`, for speed. It stops at the first deduction, and only
// finds the spots once it needs them. Making a large puzzle takes twice as long by way of that
// list. deduce.tests checks that the two agree.
pub fn next(puzzle: Puzzle, marks: Marks) -> Deduction? {
  claim every bands: Bands {
    if fits(puzzle, marks, bands) { holds_in(result, bands) }
  }

  claim if result is some(deduction) {
    is_justified(puzzle, marks, deduction)
  } else {
    is_stalled(puzzle, marks)
  }

  open = puzzle.open_cells(marks)
  if first_near_sample(puzzle, open) is some(deduction) { return deduction }

  spots = find_spots(puzzle, marks)
  found = found_among(puzzle, marks, spots)
  try_area_complete(puzzle, open, found)
    else first_last_wall(puzzle, marks, found)
    else first_on_way_inward(puzzle, open, spots)
    else try_area_needs_room(puzzle, open, spots)
}

// Returns every deduction that marks an open cell, easiest first, so the first is the next.
pub fn all(puzzle: Puzzle, marks: Marks) -> List<Deduction> {
  claim every bands: Bands {
    if fits(puzzle, marks, bands) {
      every deduction in result { holds_in(deduction, bands) }
    }
  }

  claim every deduction in result { is_justified(puzzle, marks, deduction) }
  claim every reason: Reason, cell: Cell {
    if applies(puzzle, marks, reason, cell) {
      any deduction in result { deduction.reason == reason }
    }
  }

  open = puzzle.open_cells(marks)
  spots = find_spots(puzzle, marks)
  found = found_among(puzzle, marks, spots)
  var deductions = List<Deduction>()
  reasons = reasons_to_try(puzzle, found)
  for at, reason in reasons {
    invariant every tried in reasons[..at] {
      is_outcome_of(puzzle, marks, tried, none)
        or any deduction in deductions { deduction.reason == tried }
    }

    if try_reason(puzzle, marks, open, spots, found, reason) is some(deduction) {
      deductions.push(deduction)
    }
  }

  deductions
}

// Lists the reasons in the order that hints prefer, which `next` has to follow too.
fn reasons_to_try(puzzle: Puzzle, found: [Cell]) -> List<Reason> {
  claim every marks: Marks, reason: Reason {
    if are_the_found(puzzle, marks, found) {
      result.has(reason) == can_be_tried(puzzle, marks, reason)
    }
  }

  puzzle.samples.map(sample => Reason.near_sample(sample))
    + [Reason.area_complete]
    + known_bands(puzzle, found).map(sample => Reason.last_wall(sample))
    + puzzle.samples.map(sample => Reason.on_way_inward(sample))
    + [Reason.area_needs_room]
}

fn try_reason(
  puzzle: Puzzle,
  marks: Marks,
  open: [Cell],
  spots: [Cell],
  found: [Cell],
  reason: Reason,
) -> Deduction? {
  proved require are_the_open(puzzle, marks, open) and are_the_spots(puzzle, marks, spots)
  proved require are_the_found(puzzle, marks, found) and can_be_tried(puzzle, marks, reason)
  claim is_outcome_of(puzzle, marks, reason, result)
  claim every bands: Bands {
    if fits(puzzle, marks, bands)
        and covers_innermost(puzzle, spots, bands)
        and found_rightly(puzzle, marks, found, bands) {
      holds_in(result, bands)
    }
  }

  match reason {
    :near_sample(sample) => try_near_sample(open, sample)
    :area_complete => try_area_complete(puzzle, open, found)
    :last_wall(sample) => try_last_wall(puzzle, marks, sample)
    :on_way_inward(sample) => try_on_way_inward(puzzle, open, spots, sample)
    :area_needs_room => try_area_needs_room(puzzle, open, spots)
  }
}

// Says whether the deductions alone mark every cell.
pub fn can_finish(puzzle: Puzzle) -> Bool {
  claim if result { has_at_most_one_answer(puzzle) }
  claim if result { never_stalls(puzzle) }

  // So a can_finish that refused every puzzle wouldn't pass.
  claim every bands: Bands {
    if is_answer(puzzle, bands) and is_fully_drilled(puzzle, bands) { result }
  }

  var marks = puzzle.first_marks()
  proof every_stall_has_the_samples(puzzle, marks)
  while next(puzzle, marks) is some(deduction) {
    invariant every bands: Bands {
      if is_answer(puzzle, bands) { marks_agree(marks, bands) }
    }

    // So if these marks fill the grid, no right marks can stall short of that.
    invariant is_in_every_stall(puzzle, marks)
    invariant every sample in puzzle.samples { marks.has(sample.cell) }

    proof every_stall_has_the_deduced(puzzle, marks, deduction)
    for cell in deduction.cells { marks[cell] = deduction.mark }
  }

  proof a_full_hollow_completes_the_area(puzzle, marks)
  puzzle.open_cells(marks).is_empty()
}

pub fn find_spots(puzzle: Puzzle, marks: Marks) -> List<Cell> {
  claim are_the_spots(puzzle, marks, result)
  claim every bands: Bands {
    if fits(puzzle, marks, bands) { covers_innermost(puzzle, result, bands) }
  } by {
    spots_cover_innermost(puzzle, marks, bands)
  }

  puzzle.grid.cells().filter(cell => is_spot(puzzle, marks, cell))
}

// Bands rise by at most one a step, so a spot can't be too near a sample, the rock or the edge.
fn is_spot(puzzle: Puzzle, marks: Marks, cell: Cell) -> Bool {
  claim result == could_be_innermost(puzzle, marks, cell)

  puzzle.samples.all(sample => sample.band + sample.cell.steps_to(cell) >= puzzle.innermost)
    and cell.diamond(puzzle.reach()).all(near => puzzle.grid.has(near) and marks.get(near) != :rock)
}

// A cell is known to be in the innermost band once everything in its reach is marked hollow.
fn is_found(puzzle: Puzzle, marks: Marks, cell: Cell) -> Bool {
  claim result == is_surrounded(puzzle, marks, cell)

  cell.diamond(puzzle.reach()).all(near => marks.get(near) == :hollow)
}

pub fn found_among(puzzle: Puzzle, marks: Marks, spots: [Cell]) -> List<Cell> {
  claim if are_the_spots(puzzle, marks, spots) { are_the_found(puzzle, marks, result) } by {
    count_of_filter(
      puzzle.grid.cells(),
      cell => could_be_innermost(puzzle, marks, cell),
      cell => is_surrounded(puzzle, marks, cell),
    )
  }

  claim every bands: Bands {
    if fits(puzzle, marks, bands) and covers_innermost(puzzle, spots, bands) {
      found_rightly(puzzle, marks, result, bands)
    }
  } by {
    surrounded_spots_are_found(puzzle, marks, spots, bands)
  }

  spots.filter(spot => is_found(puzzle, marks, spot))
}

// Returns the spots where a walk inward from the sample could end.
pub fn spots_inward_of(puzzle: Puzzle, spots: [Cell], sample: Sample) -> List<Cell> {
  claim every marks: Marks, end: Cell {
    if are_the_spots(puzzle, marks, spots) { result.has(end) == is_end(puzzle, marks, sample, end) }
  }

  spots.filter(spot => sample.band + sample.cell.steps_to(spot) == puzzle.innermost)
}

// Counts the spots that would be left if this cell were rock.
pub fn spots_left_by_rock(puzzle: Puzzle, spots: [Cell], cell: Cell) -> Int {
  claim every marks: Marks {
    if are_the_spots(puzzle, marks, spots) { result == room_without(puzzle, marks, cell) }
  }

  spots.count(spot => spot.steps_to(cell) > puzzle.reach())
}

fn first_near_sample(puzzle: Puzzle, open: [Cell]) -> Deduction? {
  claim every bands: Bands {
    if is_answer(puzzle, bands) { holds_in(result, bands) }
  }

  claim every marks: Marks {
    if are_the_open(puzzle, marks, open) {
      misses_nothing(puzzle, marks, result, reason => reason is :near_sample(_))
    }
  }

  for sample in puzzle.samples {
    if try_near_sample(open, sample) is some(deduction) { return deduction }
  }

  none
}

fn try_near_sample(open: [Cell], sample: Sample) -> Deduction? {
  claim every puzzle: Puzzle, bands: Bands {
    if is_answer(puzzle, bands) and puzzle.samples.has(sample) { holds_in(result, bands) }
  }

  claim every puzzle: Puzzle, marks: Marks {
    if are_the_open(puzzle, marks, open) and puzzle.samples.has(sample) {
      is_outcome_of(puzzle, marks, :near_sample(sample), result)
    }
  }

  cells = open.filter(cell => sample.cell.steps_to(cell) < sample.band)
  if cells.is_empty() { return none }
  Deduction { cells, mark: :hollow, reason: :near_sample(sample) }
}

fn try_area_complete(puzzle: Puzzle, open: [Cell], found: [Cell]) -> Deduction? {
  if open.is_empty() or found.size != puzzle.area { return none }
  Deduction { cells: open, mark: :rock, reason: :area_complete }
}

fn first_last_wall(puzzle: Puzzle, marks: Marks, found: [Cell]) -> Deduction? {
  claim every bands: Bands {
    if fits(puzzle, marks, bands) and found_rightly(puzzle, marks, found, bands) {
      holds_in(result, bands)
    }
  }

  claim if are_the_found(puzzle, marks, found) {
    misses_nothing(puzzle, marks, result, reason => reason is :last_wall(_))
  }

  for sample in known_bands(puzzle, found) {
    if try_last_wall(puzzle, marks, sample) is some(deduction) { return deduction }
  }

  none
}

// A cell that's been found to be in the innermost band is as good as a sample.
fn known_bands(puzzle: Puzzle, found: [Cell]) -> List<Sample> {
  claim every marks: Marks, sample: Sample {
    if are_the_found(puzzle, marks, found) { result.has(sample) == is_known(puzzle, marks, sample) }
  }

  claim every marks: Marks, bands: Bands {
    if is_answer(puzzle, bands) and found_rightly(puzzle, marks, found, bands) {
      every sample in result { bands.get(sample.cell) == sample.band }
    }
  }

  puzzle.samples + found.map(cell => Sample { cell, band: puzzle.innermost })
}

fn try_last_wall(puzzle: Puzzle, marks: Marks, sample: Sample) -> Deduction? {
  claim every bands: Bands {
    if fits(puzzle, marks, bands) and bands.get(sample.cell) == sample.band {
      holds_in(result, bands)
    }
  }

  claim if is_known(puzzle, marks, sample) {
    is_outcome_of(puzzle, marks, :last_wall(sample), result)
  }

  cell = try find_last_wall(puzzle, marks, sample)
  Deduction { cells: [cell], mark: :rock, reason: :last_wall(sample) }
}

// Returns the open cell that's the only place left for the sample's nearest rock.
fn find_last_wall(puzzle: Puzzle, marks: Marks, sample: Sample) -> Cell? {
  claim every bands: Bands {
    if fits(puzzle, marks, bands)
        and bands.get(sample.cell) == sample.band
        and result is some(rock) {
      not bands.has(rock)
    }
  }

  claim every cell: Cell {
    (result == cell) == (is_open(puzzle, marks, cell) and is_last_wall(marks, sample, cell))
  }

  walls = sample.cell.diamond(sample.band)
    .filter(cell => sample.cell.steps_to(cell) == sample.band and marks.get(cell) != :hollow)

  // The sample's nearest rock is among these, so if there's just one, that's it.
  prove every cell: Cell {
    walls.has(cell) == (distance(sample.cell, cell) == sample.band and marks.get(cell) != :hollow)
  }

  // With two or more, neither is the last.
  prove if walls.size > 1 {
    walls[0] != walls[1] and walls.has(walls[0]) and walls.has(walls[1])
  }

  [wall] = walls else return none
  if puzzle.grid.has(wall) and not marks.has(wall) { wall } else { none }
}

fn first_on_way_inward(puzzle: Puzzle, open: [Cell], spots: [Cell]) -> Deduction? {
  claim every bands: Bands {
    if is_answer(puzzle, bands) and covers_innermost(puzzle, spots, bands) {
      holds_in(result, bands)
    }
  }

  claim every marks: Marks {
    if are_the_open(puzzle, marks, open) and are_the_spots(puzzle, marks, spots) {
      misses_nothing(puzzle, marks, result, reason => reason is :on_way_inward(_))
    }
  }

  for sample in puzzle.samples {
    if try_on_way_inward(puzzle, open, spots, sample) is some(deduction) { return deduction }
  }

  none
}

fn try_on_way_inward(puzzle: Puzzle, open: [Cell], spots: [Cell], sample: Sample) -> Deduction? {
  claim every bands: Bands {
    if is_answer(puzzle, bands)
        and covers_innermost(puzzle, spots, bands)
        and puzzle.samples.has(sample) {
      holds_in(result, bands)
    }
  } by {
    hollow_leads_to_a_spot(puzzle, spots, bands)
  }

  claim every marks: Marks {
    if are_the_open(puzzle, marks, open)
        and are_the_spots(puzzle, marks, spots)
        and puzzle.samples.has(sample) {
      is_outcome_of(puzzle, marks, :on_way_inward(sample), result)
    }
  }

  cells = in_reach_of_all(puzzle, open, spots_inward_of(puzzle, spots, sample))
  if cells.is_empty() { return none }
  Deduction { cells, mark: :hollow, reason: :on_way_inward(sample) }
}

fn in_reach_of_all(puzzle: Puzzle, cells: [Cell], ends: [Cell]) -> List<Cell> {
  claim every cell: Cell {
    result.has(cell)
      == (cells.has(cell) and every end in ends { distance(end, cell) < puzzle.innermost })
  }

  cells.filter(cell => ends.all(end => end.steps_to(cell) <= puzzle.reach()))
}

fn try_area_needs_room(puzzle: Puzzle, open: [Cell], spots: [Cell]) -> Deduction? {
  claim every bands: Bands {
    if is_answer(puzzle, bands) and covers_innermost(puzzle, spots, bands) {
      holds_in(result, bands)
    }
  }

  claim every marks: Marks {
    if are_the_open(puzzle, marks, open) and are_the_spots(puzzle, marks, spots) {
      is_outcome_of(puzzle, marks, :area_needs_room, result)
    }
  }

  cells = open.filter(cell => spots_left_by_rock(puzzle, spots, cell) < puzzle.area)
  if cells.is_empty() { return none }
  Deduction { cells, mark: :hollow, reason: :area_needs_room }
}
