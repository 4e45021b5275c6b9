import ./generate { Specimen }
import ./request { StoneSize }
import ./screens { number_of }

test "the middle of each cell shows its true band" {
  stone = Specimen(each(StoneSize.all), u64(each(0..3))).stone
  depths = depths_of(stone)
  for cell in stone.grid.cells() {
    material = material_at(stone, depths, F64(4 * cell.column) + 5.5, F64(4 * cell.row) + 5.5)
    match stone.bands.get(cell) {
      none => expect material is :air | :rind
      some(band) if band == stone.innermost => expect material == :crystal
      some(band) => expect material == :inner(band)
    }
  }
}

test "the printed slice has each cell's band in its place" {
  stone = Specimen(each(StoneSize.all), 1).stone
  lines = draw_plain(stone).lines().map(line => line.char_list())

  // A cell is four characters wide and two lines high, and the blank lines above are left out.
  top = stone.bands.keys().map(cell => cell.row).min() else panic("no hollow")
  rind_above = lines.find_where(line => line.has('█')) else panic("no outer band")
  for cell in stone.grid.cells() {
    shown = lines.get(rind_above + 2 * (cell.row - top))?.get(4 * cell.column + 5) else ' '
    match stone.bands.get(cell) {
      none => expect shown is ' ' | ':'
      some(band) if band == stone.innermost => expect shown == '*'
      some(band) => expect shown == if band is 1 | 3 { '█' } else { '░' }
    }
  }
}

test "no line leaves a color switched on" {
  picture = draw_in_color(Specimen(each(StoneSize.all), 1).stone, 1)
  expect picture.lines().size > 10 and picture.lines().all(line => line.ends_with("\u{1b}[0m"))
}

// Reads a colored picture as a terminal paints it, and returns the color at each (x, y).
fn pixels_of(picture: Str) -> Map<(Int, Int), Int> {
  var pixels = Map<(Int, Int), Int>()
  for row, line in picture.lines() {
    var x = 0
    for piece in line.trim_suffix("\u{1b}[0m").split_text("\u{1b}[0m") {
      (blanks, some(painted)) = piece.cut_text("\u{1b}[") else panic("no color: {piece}")
      (codes, some(block)) = painted.cut('m') else panic("no block: {piece}")
      expect blanks.is_blank()
      x += blanks.size

      expect block is "▀" | "▄"
      (front_y, back_y) = if block == "▀" { (2 * row, 2 * row + 1) } else { (2 * row + 1, 2 * row) }
      match codes.split(';').map(code => number_of(code)) {
        [38, 5, front] => pixels[(x, front_y)] = front
        [38, 5, front, 48, 5, back] => {
          pixels[(x, front_y)] = front
          pixels[(x, back_y)] = back
        }
        else => panic("odd codes: {codes}")
      }

      x += 1
    }
  }

  pixels
}

fn Palette.allows(self, material: Material, pixel: Int?) -> Bool {
  shown = pixel else return material == :air
  match material {
    :air => false
    :rind => rind_colors.has(shown)
    :outer(band) => shown == @layers[band - 1].0
    :inner(band) => shown == @layers[band - 1].1
    :crystal => shown == @layers[4].0 or shown == @layers[4].1
  }
}

test "every pixel of the colored slice has its material's color, from one palette" {
  seed = u64(each(0..3))
  stone = Specimen(each(StoneSize.all), seed).stone
  depths = depths_of(stone)
  pixels = pixels_of(draw_in_color(stone, seed))

  // The picture starts with the rind, one cell above the hollow.
  top = stone.bands.keys().map(cell => cell.row).min() else panic("no hollow")
  var palettes = copy Palette.all[..]
  for y in 0..4 * (stone.grid.height + 2) {
    for x in 0..4 * (stone.grid.width + 2) {
      material = material_at(stone, depths, F64(x), F64(y))
      palettes.retain(palette => palette.allows(material, pixels.get((x, y - 4 * top))))
    }
  }

  expect palettes.size == 1
}
