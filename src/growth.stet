// Grows the stone that a size and a seed stand for.
import random
import ./grid { Cell, Grid }
import ./request { StoneSize }
import ./stone { Stone }

pub spec fn is_of_size(stone: Stone, size: StoneSize) -> Bool {
  stone.grid == Grid { width: size.width, height: size.height } and stone.innermost == size.bands
}

// Also returns the seed's random numbers as growth left them, since drilling goes on from there.
pub fn stone_from(size: StoneSize, seed: u64) -> (Stone, random.Rng) {
  claim is_of_size(result.0, size)

  var rng = random.new(seed)
  stone = grow(size, edit rng)
  (stone, rng)
}

// The hollow starts as the diamond around one innermost cell. It grows by the diamonds around cells
// nearby, until it takes up about half of the grid or the attempts run out.
fn grow(size: StoneSize, edit rng: random.Rng) -> Stone {
  claim is_of_size(result, size)

  cell_count = size.width * size.height
  goal = cell_count * rng.between(45, 58) / 100
  reach = size.bands - 1

  middle = middle_of(size, rng.below(2), rng.below(2))
  var centers: List<Cell> = [middle]
  var stone = first_diamond(size, middle)
  for _ in 0..4 * cell_count {
    if stone.bands.size >= goal { break }
    nearby = centers[rng.below(centers.size)].diamond(2)
    center = nearby[rng.below(nearby.size)]
    if centers.has(center) { continue }

    hollow = Set.of(stone.bands.keys() + center.diamond(reach))
    stone = Stone.fill(stone.grid, size.bands, hollow) else continue
    centers.push(center)
  }

  stone
}

// A side of even length has two middle cells, and a lean of 1 picks the earlier one.
type Lean = Int where 0 <= it <= 1

fn middle_of(size: StoneSize, left: Lean, up: Lean) -> Cell {
  Cell { column: (size.width - left) / 2, row: (size.height - up) / 2 }
}

fn first_diamond(size: StoneSize, middle: Cell) -> Stone {
  claim is_of_size(result, size)

  grid = Grid { width: size.width, height: size.height }
  Stone.fill(grid, size.bands, Set.of(middle.diamond(size.bands - 1)))
    else panic("every size has room for one diamond")
}
