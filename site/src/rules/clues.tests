import ./samples { board_of, corner_at, cube, dark, light, nook, small_hexagon }

test "a line counts only the light diamonds that lie in it" {
  lines: List<Line> = [:row(0), :row(1), :column(0), :column(1)]
  expect lines.map(line => line.light_count(cube())) == [1, 0, 1, 0]
  expect lines.map(line => line.light_count(nook())) == [0, 1, 0, 1]
}

test "a count is broken by too many light diamonds, or by too little room" {
  top = Line.row(0)
  expect top.standing(board_of(small_hexagon), 1) == :pending
  expect top.standing(board_of(small_hexagon, [light(0, 0)]), 1) == :settled
  expect top.standing(board_of(small_hexagon), 0) == :met
  expect top.standing(board_of(small_hexagon, [light(0, 0)]), 0) == :broken
  expect top.standing(board_of(small_hexagon, [dark(0, 0)]), 1) == :broken
}

test "either kind of clue tells a cube from a nook" {
  var clues = Clues(cube())
  expect clues.are_solved_by(cube()) and clues.are_solved_by(nook())
  if each(true, false) {
    clues.light_counts[:row(0)] = 1
  } else {
    clues.depths[corner_at(1, 1)] = 0
  }

  expect clues.are_solved_by(cube()) and not clues.are_solved_by(nook())
  expect not clues.are_solved_by(board_of(small_hexagon, [light(0, 0)]))
}
