import ./samples { board_of, dark, down, light, middle, small_hexagon }

test "three diamonds fill a hexagon" {
  var board = board_of(small_hexagon, [light(0, 0), dark(1, 0)])
  expect not board.is_full()
  board.lay(middle(1, 1))
  expect board.is_full()
  expect board.diamond_on(down(1, 1)) == dark(1, 0)
}

test "a diamond can't overlap another or cross the outline" {
  var board = board_of(small_hexagon, [light(0, 0)])
  board.lay(middle(1, 0))
  board.lay(light(1, 0))
  expect board.diamonds() == [light(0, 0)]
}

test "a pencil mark forbids its own pairing and no other" {
  var board = board_of(small_hexagon)
  board.mark(light(0, 0))
  board.lay(light(0, 0))
  expect board.diamonds().is_empty() and board.is_open(middle(1, 0))
  board.unmark(light(0, 0))
  expect board.is_open(light(0, 0))
}

test "lifting a diamond bares both of its triangles" {
  var board = board_of(small_hexagon, [dark(1, 0)])
  board.lift(dark(1, 0))
  expect board.is_blank()
}
