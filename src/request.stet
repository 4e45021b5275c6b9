// What the solver asks for, whether by the options or by `new`.
import ./grid { Side }
import ./stone { Band }

pub data Request {
  size: StoneSize,
  seed: u64? = none,          // With none, the program chooses a stone.
  sample_count: Int? = none,  // With none, the stone gets its usual samples.
}

// A number below 1 is a mistake in the request itself only if a seed is named. With no seed, it's
// let through, to be refused like any other number that's outside the size's range.
pub fn Request.is_well_formed(self) -> Bool { @seed is none or (@sample_count else 1) >= 1 }

// With no seed, a stone can have from `least` to `most` samples. `tries` is how many stones to look
// through for that number before taking a reserve, and is low enough to answer within two seconds.
pub table StoneSize | width: Side | height: Side | bands: Band | least: Int | most: Int
    | tries: Int {
  small  | 8  | 8  | 3 | 2 | 40  | 500
  medium | 13 | 11 | 4 | 3 | 80  | 100
  large  | 17 | 16 | 5 | 4 | 160 | 5
}
