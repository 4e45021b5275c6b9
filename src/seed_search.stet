// Chooses a seed for a request that only gives a number of samples.
part reserves

import random
import ./drilling { fully_drilled }
import ./fewest
import ./growth { grow }
import ./request { StoneSize }

// Returns the first seed from the random one on whose stone can have this many samples, or else a
// reserve.
pub fn suitable_seed(size: StoneSize, count: Int, random_seed: u64) -> u64 {
  nearby = List.filled_by(size.tries, later => random_seed +% u64(later))
  for seed in nearby + reserve_seeds(size, random_seed) {
    var rng = random.new(seed)
    full = fully_drilled(grow(size, edit rng))
    if count <= full.samples.size and fewest.samples(full).size <= count { return seed }
  }

  panic("the reserves cover the size's whole range")
}
