// Checks a printed hint as a doubting solver would: each thing that it says, against the grid
// that's printed with it. It sees neither the stone nor the deductions.
import ./grid { Cell, rectangle }
import ./puzzle { Mark, Marks, Puzzle, Sample }
import ./screens { Screen, blanks, cell_of, number_of }

pub type Wording = near_sample | area_complete | sample_wall | found_wall | inward | needs_room

// What a reason shows: that the cells which it fits have this mark, given these stars.
pub data Argument {
  wording: Wording,
  name: Text,
  mark: Mark,
  fits: List<Cell>,
  stars: List<Cell> = [],
}

// Returns the argument that the hint makes.
pub fn expect_true_hint(screen: Screen) -> Argument {
  (verdict, some(rest)) = screen.above.cut_text(". ") else panic("no reason: {screen.above}")
  [name, mark] = blanks(verdict, "_ is _") else panic("no verdict: {verdict}")
  (reason, more) = rest.cut_text(" The same goes for ")
  [others] = blanks(more else "0 more cells.", "_ more cell~.") else panic("odd ending: {rest}")

  cell = cell_of(name)
  expect screen.pointed == [cell] and screen.marks.get(cell)?.name == mark

  // The reason can't lean on the mark that it explains.
  var before = screen
  _ = before.marks.swap_remove(cell)
  argument = near_sample(before, cell, reason)
    else area_complete(before, cell, reason)
    else sample_wall(before, cell, reason)
    else found_wall(before, cell, reason)
    else inward(before, cell, reason)
    else needs_room(before, cell, reason)
    else panic("an unknown reason: {reason}")
  expect argument.mark.name == mark
  expect argument.fits.has(cell) and argument.fits.size == 1 + number_of(others)
  expect screen.starred == argument.stars
  argument
}

// Returns every argument that fits an open cell, in the order that hints prefer.
pub fn possible_arguments(puzzle: Puzzle, marks: Marks) -> List<Argument> {
  screen = Screen { above: "", puzzle, marks, starred: [], pointed: [], left: 0, below: "" }
  (band, stars) = (puzzle.innermost, spots(screen))
  found = cells(screen).filter(center => is_ringed(screen, center))

  var arguments = puzzle.samples.map(sample => near_argument(screen, sample))
  if found.size == puzzle.area { arguments.push(area_argument(screen, found)) }
  for sample in puzzle.samples + found.map(cell => Sample { cell, band }) {
    if walls(screen, sample) is [wall] and puzzle.grid.has(wall) and not marks.has(wall) {
      arguments.push(wall_argument(screen, sample, wall))
    }
  }

  arguments += puzzle.samples.map(sample => inward_argument(screen, sample, stars))
  arguments.push(room_argument(screen, stars))
  arguments.filter(argument => not argument.fits.is_empty())
}

// Checks the reply to `spots`.
pub fn expect_true_spots(screen: Screen) {
  expect screen.starred == spots(screen) and screen.pointed.is_empty()
  expect says(
    screen.above,
    "{spot_rule(screen)} With your marks, that leaves {screen.starred.size} spot~ (*) for it.",
  )
}

fn near_sample(screen: Screen, cell: Cell, reason: Str) -> Argument? {
  sample = try screen.puzzle.samples.first_where(
    sample => says(
      reason,
      "The nearest rock to the {sample.band} at {sample.cell.name()} is {sample.band} step~ away, "
        + "and {cell.name()} is only {gap(sample.cell, cell)} step~ away.",
    )
  )
  near_argument(screen, sample)
}

fn near_argument(screen: Screen, sample: Sample) -> Argument {
  fits = open(screen).filter(other => gap(sample.cell, other) < sample.band)
  Argument { wording: :near_sample, name: "the cells near {called(sample)}", mark: :hollow, fits }
}

fn area_complete(screen: Screen, cell: Cell, reason: Str) -> Argument? {
  band = screen.puzzle.innermost
  stars = cells(screen).filter(star => is_ringed(screen, star))
  wanted = "Each starred cell has only hollow within {band - 1} step~, so it's in band {band}, and "
    + "they make up its whole area of {screen.puzzle.area}. Every hollow cell leads in to that "
    + "band within {band - 1} step~, and {cell.name()} is too far from it."
  if not says(reason, wanted) { return none }
  expect stars.size == screen.puzzle.area
  area_argument(screen, stars)
}

fn area_argument(screen: Screen, stars: [Cell]) -> Argument {
  band = screen.puzzle.innermost
  fits = open(screen).filter(other => stars.all(star => gap(star, other) > band - 1))
  Argument { wording: :area_complete, name: "the whole of band {band}", mark: :rock, fits, stars }
}

fn sample_wall(screen: Screen, cell: Cell, reason: Str) -> Argument? {
  sample = try screen.puzzle.samples.first_where(
    sample => says(
      reason,
      "The {sample.band} at {sample.cell.name()} {needs_rock(sample.band, cell)}",
    )
  )
  expect walls(screen, sample) == [cell]
  wall_argument(screen, sample, cell)
}

fn found_wall(screen: Screen, cell: Cell, reason: Str) -> Argument? {
  band = screen.puzzle.innermost
  center = try cells(screen).first_where(center => reason.starts_with("{center.name()} has "))
  expect says(
    reason,
    "{center.name()} has only hollow within {band - 1} step~, and no band is deeper than {band}, "
      + "so it {needs_rock(band, cell)}",
  )
  expect is_ringed(screen, center) and walls(screen, Sample { cell: center, band }) == [cell]
  wall_argument(screen, Sample { cell: center, band }, cell)
}

fn wall_argument(screen: Screen, sample: Sample, wall: Cell) -> Argument {
  (wording, owner) = if screen.puzzle.samples.has(sample) {
    (Wording.sample_wall, called(sample))
  } else {
    (Wording.found_wall, sample.cell.name())
  }

  Argument { wording, name: "the wall of {owner}", mark: :rock, fits: [wall] }
}

fn inward(screen: Screen, cell: Cell, reason: Str) -> Argument? {
  band = screen.puzzle.innermost
  sample = try screen.puzzle.samples.first_where(
    sample => reason.starts_with("Going inward from the {sample.band} at {sample.cell.name()},")
  )
  steps = band - sample.band
  argument = inward_argument(screen, sample, spots(screen))
  stars = argument.stars
  var names = ""
  for at, star in stars {
    if at > 0 {
      names += if at == stars.size - 1 { " or " } else { ", " }
    }

    names += star.name()
  }

  them = if stars.size == 1 { "it" } else { "each of them" }
  expect says(
    reason,
    "Going inward from the _ at _, you reach band {band} in exactly {steps} step~. "
      + "{spot_rule(screen)} That leaves only {names} (*), and {cell.name()} is too near {them} "
      + "to be rock.",
  )
  argument
}

fn inward_argument(screen: Screen, sample: Sample, all_spots: [Cell]) -> Argument {
  band = screen.puzzle.innermost
  stars = all_spots.filter(spot => gap(sample.cell, spot) == band - sample.band)
  fits = open(screen).filter(other => stars.all(star => gap(star, other) < band))
  name = "the way inward from {called(sample)}"
  Argument { wording: :inward, name, mark: :hollow, fits, stars }
}

fn needs_room(screen: Screen, cell: Cell, reason: Str) -> Argument? {
  stars = spots(screen)
  var with_rock = screen
  with_rock.marks[cell] = :rock
  wanted = "{spot_rule(screen)} That leaves {stars.size} spot~ (*) for it. Rock at {cell.name()} "
    + "would cut them to {spots(with_rock).size}, too few for its area of {screen.puzzle.area}."
  if not says(reason, wanted) { return none }
  room_argument(screen, stars)
}

fn room_argument(screen: Screen, stars: [Cell]) -> Argument {
  fits = open(screen).filter(
    other => stars.count(star => gap(star, other) >= screen.puzzle.innermost) < screen.puzzle.area
  )
  name = "the room for band {screen.puzzle.innermost}"
  Argument { wording: :needs_room, name, mark: :hollow, fits, stars }
}

fn called(sample: Sample) -> Text { "the {sample.band} at {sample.cell.name()}" }
fn says(text: Str, pattern: Str) -> Bool { blanks(text, pattern) is not none }

fn needs_rock(steps: Int, cell: Cell) -> Text {
  "needs rock exactly {steps} step~ away. Every cell at that distance but {cell.name()} is hollow."
}

fn spot_rule(screen: Screen) -> Text {
  band = screen.puzzle.innermost
  "Bands rise by at most one a step, so band {band} is at least {band} step~ from any rock, "
    + "{band - 1} from a sample of 1, and so on."
}

// The cells that the spot rule leaves, counting the rock beyond the edge.
fn spots(screen: Screen) -> List<Cell> {
  (grid, band) = (screen.puzzle.grid, screen.puzzle.innermost)
  cells(screen).filter(
    spot => min(spot.column + 1, grid.width - spot.column) >= band
      and min(spot.row + 1, grid.height - spot.row) >= band
      and screen.puzzle.samples.all(sample => gap(sample.cell, spot) >= band - sample.band)
      and screen.marks.all((cell, mark) => mark == :hollow or gap(cell, spot) >= band)
  )
}

fn is_ringed(screen: Screen, center: Cell) -> Bool {
  reach = screen.puzzle.innermost - 1
  square(center, reach).all(cell => gap(center, cell) > reach or screen.marks.get(cell) == :hollow)
}

// The cells at just the sample's distance that aren't marked hollow, even beyond the edge.
fn walls(screen: Screen, sample: Sample) -> List<Cell> {
  square(sample.cell, sample.band)
    .filter(cell => gap(sample.cell, cell) == sample.band and screen.marks.get(cell) != :hollow)
}

fn square(center: Cell, reach: Int) -> List<Cell> {
  rectangle(
    Cell { column: center.column - reach, row: center.row - reach },
    Cell { column: center.column + reach, row: center.row + reach },
  )
}

fn cells(screen: Screen) -> List<Cell> { screen.puzzle.grid.cells() }
fn open(screen: Screen) -> List<Cell> { cells(screen).filter(cell => not screen.marks.has(cell)) }
fn gap(a: Cell, b: Cell) -> Int { (a.column - b.column).abs() + (a.row - b.row).abs() }
