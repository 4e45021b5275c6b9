// Works out how far the deductions would get on a known stone, from one choice of samples after
// another. It has to agree with `deduce`, which is far too slow to ask thousands of times.
//
// Only the hollow is followed, since once that's marked, the whole of the innermost band settles
// the rock. Cells and spots go by their positions in a list, so that a set of them is a few words.
import bitset { BitSet }
import ./grid { Cell }
import ./puzzle { Puzzle, Sample }

// All that the deductions need to know of a stone. Its cells are the samples of the full puzzle.
pub type Survey { area: Int, spot_count: Size, sites: List<Site>, walls: List<Wall> }

// The spots that matter to one hollow cell.
type Site {
  in_reach: BitSet,  // Those that rock here would rule out.
  too_near: BitSet,  // Those that a sample here rules out.
  ends: BitSet,      // Those where the way inward from here could end.
}

// The only rock at a hollow cell's exact distance. A cell that has several never settles any.
type Wall {
  cell: Size,
  is_innermost: Bool,  // If so, the cell can be found, and needs no sample.
  inside: BitSet,      // The hollow cells that have to be marked first.
  in_reach: BitSet,    // The spots that the rock rules out.
}

// Where the deductions stop, given some samples.
pub type Trial { sampled: BitSet, spots: BitSet, open: BitSet }

// The puzzle has to have a sample in every hollow cell.
pub fn Survey.new(full: Puzzle) -> Survey {
  reach = full.reach()
  hollow = full.samples.map(sample => sample.cell)
  spots = full.grid.cells().filter(cell => cell.diamond(reach).all(near => full.grid.has(near)))
  sites = full.samples.map(sample => Site {
    in_reach: within(spots, sample.cell, 0, reach),
    too_near: within(spots, sample.cell, 0, reach - sample.band),
    ends: within(spots, sample.cell, full.innermost - sample.band, full.innermost - sample.band),
  })

  var walls = List<Wall>()
  for cell, sample in full.samples {
    [rock] = sample.cell.diamond(sample.band).filter(near => not hollow.has(near)) else continue
    walls.push(Wall {
      cell,
      is_innermost: sample.band == full.innermost,
      inside: within(hollow, sample.cell, 0, sample.band),
      in_reach: within(spots, rock, 0, reach),
    })
  }

  Survey { area: full.area, spot_count: spots.size, sites, walls }
}

fn within(cells: [Cell], center: Cell, least: Int, most: Int) -> BitSet {
  var found = BitSet.new()
  for at, cell in cells {
    if least <= center.steps_to(cell) <= most { found.add(at) }
  }

  found
}

// Returns the trial that has no samples yet.
pub fn Survey.start(self) -> Trial {
  spots = BitSet.new().complement(@spot_count)
  @settled(Trial { sampled: BitSet.new(), spots, open: BitSet.new().complement(@sites.size) })
}

// Returns the trial with one more sample.
pub fn Survey.drill(self, take trial: Trial, cell: Size) -> Trial {
  trial.sampled.add(cell)
  trial.spots.remove_all(@sites[cell].too_near)
  @settled(trial)
}

pub fn Trial.is_finished(self) -> Bool { @open.is_empty() }

fn Survey.settled(self, take trial: Trial) -> Trial {
  var ends = BitSet.new()
  loop {
    // The way inward from a sample also settles the cells near it.
    for cell in trial.sampled.iter() {
      ends.clear()
      ends.add_all(@sites[cell].ends)
      ends.retain_all(trial.spots)
      @leave_room(edit trial.open, ends, 1)
    }

    @leave_room(edit trial.open, trial.spots, @area)

    spot_count = trial.spots.count()
    for wall in @walls {
      is_known = wall.is_innermost or trial.sampled.has(wall.cell)
      if is_known and not trial.open.has_any(wall.inside) { trial.spots.remove_all(wall.in_reach) }
    }

    if trial.spots.count() == spot_count { return trial }
  }
}

// Settles each open cell where rock would leave fewer of these spots than are needed.
fn Survey.leave_room(self, edit open: BitSet, spots: BitSet, needed: Int) {
  spare = spots.count() - needed
  var from = 0
  while open.first_from(from) is some(cell) {
    if spots.count_shared(@sites[cell].in_reach) > spare { open.remove(cell) }
    from = cell + 1
  }
}
