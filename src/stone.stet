// A stone is a puzzle's answer: a hollow in the rock, filled with bands.
import ./grid { Cell, Grid, distance }

pub type Band = Int where it >= 1

// The band number of each cell of the hollow. Every other cell is rock.
pub type Bands = Map<Cell, Int>

pub spec fn band_of(bands: Bands, cell: Cell) -> Int { bands.get(cell) else 0 }

// Each band number is the number of steps to the nearest rock.
pub spec fn counts_steps_to_rock(bands: Bands) -> Bool {
  every cell, band in bands {
    (every rock: Cell {
      if not bands.has(rock) { distance(cell, rock) >= band }
    }) and any rock: Cell { not bands.has(rock) and distance(cell, rock) == band }
  }
}

// No band is deeper than the innermost, and every cell outside that touches the next band in.
pub spec fn leads_inward(bands: Bands, innermost: Int) -> Bool {
  every cell, band in bands {
    band == innermost
      or (band < innermost and any next: Cell {
        distance(cell, next) <= 1 and band_of(bands, next) == band + 1
      })
  }
}

// Each cell after the first touches an earlier one.
spec fn hangs_together(cells: [Cell]) -> Bool {
  every later in 1..cells.size {
    any earlier in 0..later { distance(cells[earlier], cells[later]) <= 1 }
  }
}

pub spec fn is_one_piece(bands: Bands) -> Bool {
  any cells: List<Cell> {
    cells.size > 0
      and hangs_together(cells)
      and every cell: Cell { cells.has(cell) == bands.has(cell) }
  }
}

pub type Stone { pub readonly grid: Grid, pub readonly innermost: Band, pub readonly bands: Bands }
  claim every cell, _ in @bands { @grid.has(cell) }
  claim counts_steps_to_rock(@bands)
  claim leads_inward(@bands, @innermost)
  claim is_one_piece(@bands)

// Fills a hollow with bands. Returns none if they would break a rule.
pub fn Stone.fill(grid: Grid, innermost: Band, hollow: Set<Cell>) -> Stone? {
  if not hollow.all(cell => grid.has(cell)) { return none }
  bands = measure_bands(hollow)
  if not all_lead_inward(bands, innermost) or not is_connected(bands) { return none }
  Stone { grid, innermost, bands }
}

pub fn Stone.innermost_area(self) -> Int {
  @grid.cells().count(cell => @bands.get(cell) == @innermost)
}

fn steps_to_rock(hollow: Set<Cell>, cell: Cell) -> Int {
  claim every rock: Cell {
    if not hollow.has(rock) { distance(cell, rock) >= result }
  }

  claim any rock: Cell { not hollow.has(rock) and distance(cell, rock) == result }

  var steps = 0
  while cell.diamond(steps).all(near => hollow.has(near)) { steps += 1 }

  steps
}

fn measure_bands(hollow: Set<Cell>) -> Bands {
  claim every cell: Cell { result.has(cell) == hollow.has(cell) }
  claim counts_steps_to_rock(result)

  var bands = Map<Cell, Int>()
  for cell in hollow { bands[cell] = steps_to_rock(hollow, cell) }
  bands
}

fn all_lead_inward(bands: Bands, innermost: Int) -> Bool {
  claim if result { leads_inward(bands, innermost) }

  bands.all(
    (cell, band) => band == innermost
      or (band < innermost and cell.diamond(1).any(next => bands.get(next) == band + 1))
  )
}

fn is_connected(bands: Bands) -> Bool {
  claim if result { is_one_piece(bands) }

  start = bands.keys().first() else return false
  var reached: List<Cell> = [start], done = 0
  while done < reached.size {
    invariant reached.size > 0 and hangs_together(reached)
    invariant every cell in reached { bands.has(cell) }

    cell = reached[done]
    for next in cell.diamond(1) {
      if bands.has(next) { _ = reached.push_unique(next) }
    }

    done += 1
  }

  bands.all((cell, _) => reached.has(cell))
}
