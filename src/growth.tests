test "every size has room for its first diamond, wherever a seed puts it" {
  size = each(StoneSize.all)
  expect first_diamond(size, middle_of(size, each(0, 1), each(0, 1))).innermost_area() == 1
}
