// Chooses a seed for a request that only gives a number of samples.
part reserves

import ./drilling { can_have }
import ./growth { stone_from }
import ./request { StoneSize }

// Returns the first seed from the random one on whose stone can have this many samples, or else a
// reserve.
pub fn suitable_seed(size: StoneSize, count: Int, random_seed: u64) -> u64 {
  claim can_have(stone_from(size, result).0, count)

  nearby = List.filled_by(size.tries, later => random_seed +% u64(later))
  for seed in nearby + reserve_seeds(size, random_seed) {
    if can_have(stone_from(size, seed).0, count) { return seed }
  }

  panic("the reserves cover the size's whole range")
}
