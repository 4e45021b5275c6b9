// Draws a stone as a polished slice: striped bands inside a rind of rock.
import random
import ./grid { Cell, rectangle }
import ./stone { Stone }

// Each layer is a pair of the terminal's 256 colors, for its two stripes. They run from the wall
// inward, and the last pair is for the crystals of the innermost band.
table Palette | layers: [(Int, Int); 5] {
  carnelian   | [(223, 88), (166, 230), (124, 209), (231, 173), (224, 231)]
  blue_lace   | [(189, 24), (74, 195), (25, 111), (231, 68), (153, 195)]
  amethyst    | [(254, 60), (140, 225), (97, 183), (231, 146), (54, 92)]
  moss        | [(187, 22), (71, 194), (29, 115), (231, 65), (157, 194)]
  honey       | [(230, 94), (178, 229), (130, 222), (231, 136), (214, 220)]
}

const rind_colors = [238, 239, 241]

// A character is one pixel wide and two high, so a cell comes out square.
const pixels_per_cell = 4

// The rind spills this many cells past the edge of the grid.
const margin = 1

// Each band is drawn as an outer stripe and an inner one.
type Material = air | rind | outer(Int) | inner(Int) | crystal

pub fn draw_plain(stone: Stone) -> Text {
  depths = depths_of(stone)
  draw(stone, (x, y) => shade(material_at(stone, depths, x, y + 0.5)))
}

// The seed picks the colors and the grain.
pub fn draw_in_color(stone: Stone, seed: u64) -> Text {
  var rng = random.new(seed)
  palette = Palette.all[rng.below(Palette.all.size)]
  depths = depths_of(stone)
  draw(stone, (x, y) => {
    upper = color(material_at(stone, depths, x, y), palette, edit rng)
    lower = color(material_at(stone, depths, x, y + 1.0), palette, edit rng)
    half_blocks(upper, lower)
  })
}

// Asks for each character by the position of its upper pixel, and leaves out blank lines.
fn draw(stone: Stone, character_at: fn(F64, F64) -> Text) -> Text {
  var lines = List<Text>()
  for y in 0..(stone.grid.height + 2 * margin) * pixels_per_cell by 2 {
    var line = ""
    for x in 0..(stone.grid.width + 2 * margin) * pixels_per_cell {
      line += character_at(F64(x), F64(y))
    }

    if not line.is_blank() { lines.push(line.trim_end()) }
  }

  lines.join("\n")
}

fn shade(material: Material) -> Text {
  match material {
    :air => " "
    :rind => ":"
    :outer(band) | :inner(band) => if band % 2 == 1 { "█" } else { "░" }
    :crystal => "*"
  }
}

fn color(material: Material, palette: Palette, edit rng: random.Rng) -> Int? {
  match material {
    :air => none
    :rind => rng.choice(rind_colors)
    :outer(band) => palette.layers[band - 1].0
    :inner(band) => palette.layers[band - 1].1
    :crystal => if rng.chance(0.7) { palette.layers[4].0 } else { palette.layers[4].1 }
  }
}

fn half_blocks(upper: Int?, lower: Int?) -> Text {
  match (upper, lower) {
    (none, none) => " "
    (some(top), none) => "\u{1b}[38;5;{top}m▀\u{1b}[0m"
    (none, some(bottom)) => "\u{1b}[38;5;{bottom}m▄\u{1b}[0m"
    (some(top), some(bottom)) => "\u{1b}[38;5;{top};48;5;{bottom}m▀\u{1b}[0m"
  }
}

// A cell's depth is its band. That carries on outward, as 0 for the wall, -1 behind it, and so on.
fn depths_of(stone: Stone) -> Map<Cell, Int> {
  border = margin + 2  // Interpolation looks two cells to each side.
  top_left = Cell { column: -border, row: -border }
  bottom_right = Cell { column: stone.grid.width + border, row: stone.grid.height + border }
  Map.of(rectangle(top_left, bottom_right), cell => {
    steps_out =
      stone.bands.map((hollow, _) => hollow.steps_to(cell)).min() else panic("a stone has a hollow")
    (cell, stone.bands.get(cell) else (1 - steps_out))
  })
}

fn material_at(stone: Stone, depths: Map<Cell, Int>, x: F64, y: F64) -> Material {
  depth = depth_between_cells(depths, in_cells(x), in_cells(y))
  band = whole_part(depth + 0.5)
  if band >= stone.innermost { return :crystal }
  if band < 0 { return :air }
  if band == 0 { return :rind }
  if depth < F64(band) { :outer(band) } else { :inner(band) }
}

// Returns where the middle of a pixel lies, on the scale where a cell's middle is a whole number.
fn in_cells(pixel: F64) -> F64 { (pixel + 0.5) / F64(pixels_per_cell) - 0.5 - F64(margin) }

// Catmull-Rom interpolation rounds the corners off, but keeps each cell's true depth at its middle.
fn depth_between_cells(depths: Map<Cell, Int>, x: F64, y: F64) -> F64 {
  (column, row) = (whole_part(x), whole_part(y))
  var sum = 0.0
  for cell in rectangle(
    Cell { column: column - 1, row: row - 1 },
    Cell { column: column + 2, row: row + 2 },
  ) {
    depth = depths.get(cell) else panic("the depths cover the picture's border")
    sum += F64(depth) * weight((x - F64(cell.column)).abs()) * weight((y - F64(cell.row)).abs())
  }

  sum
}

fn weight(gap: F64) -> F64 {
  if gap < 1.0 {
    (1.5 * gap - 2.5) * gap * gap + 1.0
  } else {
    ((2.5 - 0.5 * gap) * gap - 4.0) * gap + 2.0
  }
}

fn whole_part(number: F64) -> Int {
  number.floor().to_int() else panic("a picture's numbers are small")
}
