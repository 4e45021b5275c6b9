import ./answers { full_puzzle }
import ./deduce
import ./fewest
import ./puzzle { Puzzle }

test "each reserve stone can have every number in its half of the range" {
  size = each(StoneSize.all)
  middle = size.most / 2
  (seeds, least, most) =
    each((sparse_seeds(size), size.least, middle), (roomy_seeds(size), middle, size.most))
  full = full_puzzle(size, seeds[each(0..seeds.size)])
  needed = fewest.samples(full)
  expect needed.size <= least and most <= full.samples.size
  expect deduce.can_finish(Puzzle { ..full, samples: needed })
}

test "the random seed picks among all of the reserves" {
  size = each(StoneSize.all)
  picked = List.filled_by(100, random_seed => reserve_seeds(size, u64(random_seed)))
  expect Set.of(picked.map(seeds => seeds[0])).size == sparse_seeds(size).size
  expect Set.of(picked.map(seeds => seeds[1])).size == roomy_seeds(size).size
}
