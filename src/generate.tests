import ./drawings { puzzle_of }
import ./fewest
import ./grid { Cell }

test "a seed always gives the same puzzle, and seeds differ" {
  expect Specimen(:small, 7).puzzle == Specimen(:small, 7).puzzle
  expect Specimen(:small, 7).puzzle != Specimen(:small, 8).puzzle
}

// test/seeds.sh pins many more seeds, by their checksums.
test "the small puzzle of seed 7 never changes" {
  picture = """
    . . . . . . . .
    . . . . . . . .
    . . 1 . 2 . 1 .
    . . . . . . . .
    . 1 . . . . 1 .
    . . . . . . . .
    . . . . . 1 . .
    . . . . . . . .
    """
  expect Specimen(:small, 7).puzzle == puzzle_of(3, 8, picture)
}

test "the medium puzzle of seed 7 never changes" {
  picture = """
    . . . . . . . . . . . . .
    . . . . . . . . . . . . .
    . . . . 1 . . . . . 1 . .
    . . . . . . . . . . . . .
    . . . . . . 3 . . . . . .
    . . . . . . . . . . . . .
    . . . 2 . . . . . . . . .
    . . . . . . . . . . . . .
    . . . . . . . . . . . . .
    . . . . . . . . . . . . .
    . . . . . . 1 . . . . . .
    """
  expect Specimen(:medium, 7).puzzle == puzzle_of(4, 14, picture)
}

test "the large puzzle of seed 7 never changes" {
  picture = """
    . . . . . . . . . . . . . . . . .
    . . . . . . . . . . . . . . . . .
    . . . . . 2 . . . . 2 . . . . . .
    . . . . . . . . . . . . . . . . .
    . 1 . . . . . . . . . . . . . . .
    . . . . . . . . . . . . . . . . .
    . . . . . . . . . . . . 3 . . . .
    . . . . . . . . . . . . . . . . .
    . . . . . . . . . . . . . . . . .
    . . . . . . . . . . . . . . . . .
    . . . . 4 . . . . . . . 2 . . . .
    . . . . . . . . . . . . . . . . .
    . . . . . . . . . . . . . . . . .
    . . . . 2 . . . . . . . . . . . .
    . . . . . . . . . . . . . . . . .
    . . . . . . . . . 1 . . . . . . .
    """
  expect Specimen(:large, 7).puzzle == puzzle_of(5, 22, picture)
}

test "a puzzle has a sizable hollow and few samples, and needs every one" {
  specimen = Specimen(each(StoneSize.all), u64(each(0..3)))
  puzzle = specimen.puzzle
  cell_count = puzzle.grid.cells().size
  expect specimen.stone.bands.size >= cell_count * 2 / 5
  expect puzzle.samples.size <= cell_count / 6
  for spare in puzzle.samples {
    expect not deduce.can_finish(Puzzle {
      ..puzzle,
      samples: puzzle.samples.filter(sample => sample != spare),
    })
  }
}

fn cut_named(size: StoneSize, seed: u64, sample_count: Int) -> Specimen {
  cut(Request { size, seed, sample_count }, 0)
}

test "from the usual number up, one more sample keeps them all, on the same stone" {
  (size, seed) = each((StoneSize.small, u64(1)), (:small, 2), (:medium, 7), (:large, 7))
  usual = Specimen(size, seed)
  expect cut(Request { size, seed }, 0) == usual
  expect cut_named(size, seed, usual.puzzle.samples.size).puzzle == usual.puzzle

  var before = usual.puzzle.samples
  for count in before.size + 1..=usual.stone.bands.size {
    specimen = usual.with_samples(count)
    samples = specimen.puzzle.samples
    expect specimen.stone == usual.stone and specimen.puzzle == Puzzle { ..usual.puzzle, samples }
    expect specimen.puzzle.first_marks().size == count and samples.size == count
    expect samples.all(sample => usual.stone.bands.get(sample.cell) == sample.band)
    expect before.all(sample => samples.has(sample))
    expect samples.map(sample => (sample.cell.row, sample.cell.column)).is_sorted()
    before = samples
  }

  expect cut_named(size, seed, before.size + 1) fails Refusal { .. }
}

test "any number of samples is given exactly, on the same stone, or is refused" (seed: u64) {
  usual = Specimen(:small, seed)
  var given = List<Int>()
  for count in 1..=64 {
    specimen = usual.with_samples(count) catch _ { continue }
    expect specimen.puzzle.first_marks().size == count and specimen.stone == usual.stone
    expect specimen == usual.with_samples(count)
    given.push(count)
  }

  // The numbers run without a gap, from the usual one or below it up to the whole hollow.
  expect given[0] <= usual.puzzle.samples.size and given.last() == usual.stone.bands.size
  expect given.size == usual.stone.bands.size - given[0] + 1
}

test "with no seed, a stone is chosen that can have the number" {
  (size, count) = each((StoneSize.small, 2), (:small, 40), (:medium, 4), (:large, 6), (:large, 155))
  chosen = cut(Request { size, sample_count: count }, 2)
  expect cut_named(size, 2, count) fails Refusal { .. }
  expect chosen.puzzle.samples.size == count and chosen == cut_named(size, chosen.seed, count)
}

test "with no seed, a rare number is given even if no stone near the random seed can have it" {
  (size, count, random_seed) = each(
    (StoneSize.small, 2, u64(29126)),
    (:small, 40, 113),
    (:medium, 3, 74),
    (:large, 4, 0),
    (:large, 5, 0),
    (:large, 160, 11),
  )
  chosen = cut(Request { size, sample_count: count }, random_seed)
  expect chosen.puzzle.samples.size == count and chosen == cut_named(size, chosen.seed, count)
}

type NearEnd = Int where -1 <= it <= 2

test "with no seed, only the size and the number decide whether there's a puzzle" (
  size: StoneSize,
  inward: NearEnd,
  random_seed: u64,
) {
  (least, most) = match size {
    :small => (2, 40)
    :medium => (3, 80)
    :large => (4, 160)
  }

  for count in [least + inward, most - inward] {
    request = Request { size, sample_count: count }
    if inward < 0 {
      message = "With no seed, a {size.name} stone can have {least} to {most} samples."
      expect (cut(request, random_seed).seed.text() catch e { e.message }) == message
    } else {
      expect cut(request, random_seed).puzzle.samples.size == count
    }
  }
}

// A model of the small size, which shares nothing with the program. A set of cells is 64 bits, with
// a byte for each row.
fn shifts(cells: u64) -> [u64; 4] {
  [(cells & 0x7f7f7f7f7f7f7f7f) << 1, (cells & 0xfefefefefefefefe) >> 1, cells <<% 8, cells >> 8]
}

fn widened(cells: u64) -> u64 {
  [a, b, c, d] = shifts(cells)
  cells | a | b | c | d
}

fn peeled(cells: u64) -> u64 {
  [a, b, c, d] = shifts(cells)
  cells & a & b & c & d
}

fn bit_of(cell: Cell) -> u64 { u64(1) << (cell.row * 8 + cell.column) }

// Band 3 lies in the middle 4 by 4 cells, and the hollow is what's within two steps of it.
fn every_answer(puzzle: Puzzle) -> List<u64> {
  var answers = List<u64>()
  for choice in 0..65_536 {
    if u64(choice).count_ones() != puzzle.area { continue }
    var core: u64 = 0
    for row in 0..4 { core |= ((u64(choice) >> (4 * row)) & 15) << (18 + 8 * row) }
    hollow = widened(widened(core))
    layers = [hollow, peeled(hollow), peeled(peeled(hollow))]
    if layers[2] != core or peeled(core) != 0 { continue }
    if puzzle.samples.all(
      sample => layers.count(layer => (layer & bit_of(sample.cell)) != 0) == sample.band
    ) {
      answers.push(hollow)
    }
  }

  answers
}

test "trying every hollow finds the stone, and no other answer" {
  specimen = Specimen(:small, u64(each(0..100)))
  var hollow: u64 = 0
  for cell, _ in specimen.stone.bands { hollow |= bit_of(cell) }
  expect every_answer(specimen.puzzle) == [hollow]
}

test "trying every hollow finds no other answer with fewer samples than usual, either" {
  usual = Specimen(:small, u64(each(0..30)))
  for count in fewest.samples(fully_drilled(usual.stone)).size..usual.puzzle.samples.size {
    expect every_answer(usual.with_samples(count).puzzle) == every_answer(usual.puzzle)
  }
}
