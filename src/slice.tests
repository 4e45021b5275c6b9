import ./generate { Specimen, StoneSize }

test "the middle of each cell shows its true band" {
  stone = Specimen(each(StoneSize.all), u64(each(0..3))).stone
  depths = depths_of(stone)
  for cell in stone.grid.cells() {
    material = material_at(stone, depths, F64(4 * cell.column) + 5.5, F64(4 * cell.row) + 5.5)
    match stone.bands.get(cell) {
      none => expect material is :air | :rind
      some(band) if band == stone.innermost => expect material == :crystal
      some(band) => expect material == :inner(band)
    }
  }
}

test "the printed slice has each cell's band in its place" {
  stone = Specimen(each(StoneSize.all), 1).stone
  lines = draw_plain(stone).lines().map(line => line.char_list())

  // A cell is four characters wide and two lines high, and the blank lines above are left out.
  top = stone.bands.keys().map(cell => cell.row).min() else panic("no hollow")
  rind_above = lines.find_where(line => line.has('█')) else panic("no outer band")
  for cell in stone.grid.cells() {
    shown = lines.get(rind_above + 2 * (cell.row - top))?.get(4 * cell.column + 5) else ' '
    match stone.bands.get(cell) {
      none => expect shown is ' ' | ':'
      some(band) if band == stone.innermost => expect shown == '*'
      some(band) => expect shown == if band is 1 | 3 { '█' } else { '░' }
    }
  }
}

test "no line leaves a color switched on" {
  picture = draw_in_color(Specimen(each(StoneSize.all), 1).stone, 1)
  expect picture.lines().size > 10 and picture.lines().all(line => line.ends_with("\u{1b}[0m"))
}
