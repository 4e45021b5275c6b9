// Finds the fewest samples from which the deductions can finish a stone.
//
// More samples never hinder the deductions. So a choice that stalls shows a need: a set of cells,
// of which every choice that finishes has at least one. The search tries the smallest choice that
// meets the needs so far, and learns another need from it, until one finishes.
import bitset { BitSet }
import random
import ./puzzle { Puzzle, Sample }
import ./trial { Survey, Trial }

// The puzzle has to have a sample in every hollow cell.
pub fn samples(full: Puzzle) -> List<Sample> {
  survey = Survey(full)
  var needs = List<BitSet>(), count = 0
  var order = BitSet.new().complement(full.samples.size).list(), rng = random.new(0)
  loop {
    chosen = choose(needs, full.samples.size, count) else {
      count += 1
      continue
    }

    var tried = survey.start()
    for cell in chosen { tried = survey.drill(tried, cell) }
    if tried.is_finished() { return chosen.map(cell => full.samples[cell]) }

    // A fresh order gives needs that overlap less, which rule out more choices.
    rng.shuffle(edit order)
    needs.push(need_of(survey, tried, order))
    needs.sort_by(need => need.count())
  }
}

// Drills each cell that leaves the trial stalled, and returns the others.
fn need_of(survey: Survey, take stalled: Trial, order: [Size]) -> BitSet {
  var need = BitSet.new()
  for cell in order {
    further = survey.drill(stalled, cell)
    if further.is_finished() { need.add(cell) } else { stalled = further }
  }

  need
}

// Returns at most this many cells that meet every need, or none if there are no such cells.
fn choose(needs: [BitSet], cell_count: Size, count: Int) -> List<Size>? {
  var met_by = List.filled(cell_count, BitSet.new())
  for at, need in needs {
    for cell in need.iter() { met_by[cell].add(at) }
  }

  meet(needs, met_by, BitSet.new().complement(needs.size), count)
}

// Tries each cell of the first unmet need, which is the smallest.
fn meet(needs: [BitSet], met_by: [BitSet], unmet: BitSet, count: Int) -> List<Size>? {
  first = unmet.first_from(0) else return []
  if count < count_apart(needs, unmet) { return none }

  // A cell needn't be tried if it leaves all the needs that a failed one did, so the best go first.
  var cells = needs[first].list(), failed = List<BitSet>()
  cells.sort_by(cell => -met_by[cell].count_shared(unmet))
  for cell in cells {
    var left = unmet
    left.remove_all(met_by[cell])
    if failed.any(fewer => left.has_all(fewer)) { continue }
    if meet(needs, met_by, left, count - 1) is some(others) { return others + [cell] }
    failed.push(left)
  }

  none
}

// Counts some unmet needs that have no cell in common, so that each takes a sample of its own.
fn count_apart(needs: [BitSet], unmet: BitSet) -> Int {
  var taken = BitSet.new(), count = 0
  for at in unmet.iter() {
    if taken.has_any(needs[at]) { continue }
    taken.add_all(needs[at])
    count += 1
  }

  count
}
