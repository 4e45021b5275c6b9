// Puts a deduction into words, for one of the cells that it forces.
import ./deduce { Deduction, Reason }
import ./grid { Cell, distance }
import ./puzzle { Mark, Marks, Puzzle, Sample }
import ./stone { Bands }

pub data Hint {
  cell: Cell,
  mark: Mark,
  explanation: Text,
  starred: List<Cell>,  // The spots that the explanation speaks of.
  forced: List<Cell>,   // This cell, and the others that the same goes for.
}

// How much of its deduction a hint marks.
pub type Extent = one_cell | all_cells

pub spec fn Hint.marks(self, extent: Extent, cell: Cell) -> Bool {
  if extent == :all_cells { @forced.has(cell) } else { cell == @cell }
}

// A hint is worked out from the clues and the marks alone. It never sees the stone.
pub fn find(puzzle: Puzzle, marks: Marks) -> Hint? {
  proved require any bands: Bands { deduce.fits(puzzle, marks, bands) }
  claim every bands: Bands {
    if result is some(hint) and deduce.fits(puzzle, marks, bands) {
      every cell in hint.forced { bands.has(cell) == (hint.mark == :hollow) }
    }
  }

  claim if result is some(hint) {
    has_a_reason(puzzle, marks, hint)
  } else {
    deduce.is_stalled(puzzle, marks)
  }

  deduction = try deduce.next(puzzle, marks)
  for_cell(puzzle, marks, deduction, deduction.cells[0])
}

pub fn for_cell(puzzle: Puzzle, marks: Marks, deduction: Deduction, cell: Cell) -> Hint {
  proved require any bands: Bands { deduce.fits(puzzle, marks, bands) }
  proved require deduce.is_justified(puzzle, marks, deduction) and deduction.cells.has(cell)
  claim result.cell == cell and result.mark == deduction.mark and result.forced == deduction.cells
  claim has_a_reason(puzzle, marks, result)
  claim are_the_stars(puzzle, marks, deduction.reason, result.starred)

  starred = spots_behind(puzzle, marks, deduction)
  proof deduce.reason_is_on_the_grid(puzzle, marks, deduction.reason, cell)
  explanation = explain(puzzle, deduction, cell, starred)
  Hint { cell, mark: deduction.mark, explanation, starred, forced: deduction.cells }
}

pub fn name_of(puzzle: Puzzle, reason: Reason) -> Text {
  match reason {
    :near_sample(sample) => "the cells near {described(sample)}"
    :area_complete => "the whole of band {puzzle.innermost}"
    :last_wall(sample) if puzzle.samples.has(sample) => "the wall of {described(sample)}"
    :last_wall(found) => "the wall of {found.cell.name()}"
    :on_way_inward(sample) => "the way inward from {described(sample)}"
    :area_needs_room => "the room for band {puzzle.innermost}"
  }
}

pub fn explain_spots(puzzle: Puzzle) -> Text {
  "Bands rise by at most one a step, so band {puzzle.innermost} is at least {steps(puzzle.innermost)} "
    + "from any rock, {puzzle.reach()} from a sample of 1, and so on."
}

// Some reason is true of the hint's cell, and the hint has just that reason's cells and stars.
pub spec fn has_a_reason(puzzle: Puzzle, marks: Marks, hint: Hint) -> Bool {
  any reason: Reason {
    deduce.applies(puzzle, marks, reason, hint.cell)
      and deduce.are_the_forced(puzzle, marks, reason, hint.forced)
      and are_the_stars(puzzle, marks, reason, hint.starred)
  }
}

spec fn are_the_stars(puzzle: Puzzle, marks: Marks, reason: Reason, stars: [Cell]) -> Bool {
  every cell: Cell {
    stars.has(cell) == match reason {
      :near_sample(_) | :last_wall(_) => false
      :area_complete => deduce.is_known_innermost(puzzle, marks, cell)
      :on_way_inward(sample) => deduce.is_end(puzzle, marks, sample, cell)
      :area_needs_room => deduce.could_be_innermost(puzzle, marks, cell)
    }
  }
}

fn spots_behind(puzzle: Puzzle, marks: Marks, deduction: Deduction) -> List<Cell> {
  claim are_the_stars(puzzle, marks, deduction.reason, result)

  match deduction.reason {
    :near_sample(_) | :last_wall(_) => []
    :area_complete => deduce.found_among(puzzle, marks, deduce.find_spots(puzzle, marks))
    :on_way_inward(sample) =>
      deduce.spots_inward_of(puzzle, deduce.find_spots(puzzle, marks), sample)
    :area_needs_room => deduce.find_spots(puzzle, marks)
  }
}

fn explain(puzzle: Puzzle, deduction: Deduction, cell: Cell, spots: [Cell]) -> Text {
  proved require puzzle.grid.has(cell)
  proved require every spot in spots { puzzle.grid.has(spot) }
  proved require deduce.names_a_true_sample(puzzle, deduction.reason)
  proved require if deduction.reason is :on_way_inward(sample) { are_ends(puzzle, sample, spots) }
  claim never panics

  why = match deduction.reason {
    :near_sample(sample) => explain_near_sample(cell, sample)
    :area_complete => explain_area_complete(puzzle, cell)
    :last_wall(sample) => explain_last_wall(puzzle, cell, sample)
    :on_way_inward(sample) => explain_on_way_inward(puzzle, cell, sample, spots)
    :area_needs_room => explain_area_needs_room(puzzle, cell, spots)
  }

  var text = "{cell.name()} is {deduction.mark.name}. {why}"
  others = deduction.cells.size - 1
  if others > 0 {
    text += " The same goes for {others.with_noun("more cell", "more cells")}."
  }

  text
}

inline fn explain_near_sample(cell: Cell, sample: Sample) -> Text {
  "The nearest rock to {described(sample)} is {steps(sample.band)} away, and {cell.name()} is "
    + "only {steps(sample.cell.steps_to(cell))} away."
}

inline fn explain_area_complete(puzzle: Puzzle, cell: Cell) -> Text {
  "Each starred cell has only hollow within {steps(puzzle.reach())}, so it's in band "
    + "{puzzle.innermost}, and they make up its whole area of {puzzle.area}. Every hollow cell leads in "
    + "to that band within {steps(puzzle.reach())}, and {cell.name()} is too far from it."
}

inline fn explain_last_wall(puzzle: Puzzle, cell: Cell, sample: Sample) -> Text {
  source = if puzzle.samples.has(sample) {
    "The {sample.band} at {sample.cell.name()}"
  } else {
    "{sample.cell.name()} has only hollow within {steps(puzzle.reach())}, and no band is deeper than {sample.band}, so it"
  }

  "{source} needs rock exactly {steps(sample.band)} away. Every cell at that distance but {cell.name()} is hollow."
}

spec fn are_ends(puzzle: Puzzle, sample: Sample, ends: [Cell]) -> Bool {
  ends.size > 0
    and every end in ends { sample.band + distance(sample.cell, end) == puzzle.innermost }
}

fn explain_on_way_inward(puzzle: Puzzle, cell: Cell, sample: Sample, ends: [Cell]) -> Text {
  proved require are_ends(puzzle, sample, ends) and every end in ends { puzzle.grid.has(end) }
  proved require puzzle.grid.has(cell) and puzzle.grid.has(sample.cell) and sample.band >= 1
  claim never panics

  // The steps that it gives are the true distance to each cell that it stars.
  claim every end in ends {
    result.starts_with(
      "Going inward from {described(sample)}, you reach band {puzzle.innermost} in exactly {steps(distance(sample.cell, end))}. "
    )
  }

  them = if ends.size == 1 { "it" } else { "each of them" }
  "Going inward from {described(sample)}, you reach band {puzzle.innermost} in exactly "
    + "{steps(puzzle.innermost - sample.band)}. {explain_spots(puzzle)} That leaves only "
    + "{one_of(ends)} (*), and {cell.name()} is too near {them} to be rock."
}

inline fn explain_area_needs_room(puzzle: Puzzle, cell: Cell, spots: [Cell]) -> Text {
  left = deduce.spots_left_by_rock(puzzle, spots, cell)
  "{explain_spots(puzzle)} That leaves {spots.size.with_noun("spot", "spots")} (*) for it. Rock at "
    + "{cell.name()} would cut them to {left}, too few for its area of {puzzle.area}."
}

inline fn described(sample: Sample) -> Text { "the {sample.band} at {sample.cell.name()}" }
fn steps(count: Int) -> Text { count.with_noun("step", "steps") }

inline fn one_of(cells: [Cell]) -> Text {
  names = cells.map(cell => cell.name())
  last = names.size - 1
  if last == 0 { names[0] } else { "{names[..last].join(", ")} or {names[last]}" }
}
