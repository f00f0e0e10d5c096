import ./samples { board_of, cube, dark, down, large_hexagon, light, middle, small_hexagon, up }

fn inside(triangle: Triangle) -> Point { plane.center(triangle.corners()) }

fn dragged(board: Board, tool: Tool, from: Triangle, to: Triangle) -> Board {
  var stroke = Stroke(board, tool, inside(from))
  stroke.move_to(inside(to))
  expect stroke.tap() is none
  stroke.draft
}

test "one quick drag along a row pairs off every triangle that it passes" {
  board = dragged(board_of(large_hexagon), :diamond, up(1, 2), up(4, 2))
  expect board.diamonds() == [light(1, 2), light(2, 2), light(3, 2)]
}

test "a drag with the pencil marks each edge that it crosses" {
  board = dragged(board_of(small_hexagon), :pencil, up(0, 0), up(1, 0))
  expect board.marks.keys() == [light(0, 0), middle(1, 0)]
}

test "a drag that starts on a diamond erases" {
  expect dragged(cube(), :diamond, up(0, 0), up(1, 0)).diamonds() == [middle(1, 1)]
}

test "a finger that wobbles over an edge still taps" {
  start = plane.middle(light(0, 0)) - Point { x: 0.05 }
  var stroke = Stroke(board_of(small_hexagon), :diamond, start)
  stroke.move_to(start + Point { x: 0.15 })
  expect stroke.draft.is_blank() and stroke.tap() == (Tool.diamond, light(0, 0))
}

test "a tap by the rim takes the nearest pairing that fits" {
  near_rim = plane.middle(middle(0, 0)) + Point { x: 0.0, y: 0.3 }
  expect aim(board_of(small_hexagon), :diamond, near_rim) == dark(0, 0)
  expect aim(board_of(small_hexagon), :diamond, inside(up(5, 5))) is none
}

test "a tap on a mark isn't taken for another pairing" {
  var board = board_of(small_hexagon)
  board.mark(light(0, 0))
  expect aim(board, :diamond, plane.middle(light(0, 0))) == light(0, 0)
  expect aim(board, :diamond, inside(up(0, 0))) == dark(0, 0)
}
