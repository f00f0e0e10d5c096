part of clues

// The shades hold the same light diamonds as the outline does, in another order.
proof fn shades_count_the_lights(line: Line, board: Board) {
  claim board.shades.keys().count(triangle => starts_a_light(triangle, line, board))
    == lights_in(line, board)

  spec by_shade = board.shades.keys().filter(triangle => starts_a_light(triangle, line, board))
  spec by_outline = board.outline.keys().filter(triangle => starts_a_light(triangle, line, board))
  prove by_shade.all_distinct(triangle => triangle)
    and by_outline.all_distinct(triangle => triangle)
  prove every triangle in by_shade {
    board.outline.has(triangle) and starts_a_light(triangle, line, board)
  }

  prove every triangle in by_shade { by_outline.has(triangle) }
  prove every triangle in by_outline {
    board.shades.has(triangle) and starts_a_light(triangle, line, board)
  }

  prove every triangle in by_outline { by_shade.has(triangle) }
  pigeonhole(by_shade, triangle => triangle, by_outline)
  pigeonhole(by_outline, triangle => triangle, by_shade)
}

proof fn places_hold_the_lights(line: Line, triangles: [Triangle], board: Board, later: Board) {
  require identical(later.outline, board.outline)

  spec upward = triangles.filter(triangle => triangle.pointing == :up and line.holds(triangle))
  spec places =
    upward.map(triangle => triangle.diamond(:light)).filter(diamond => board.fits(diamond))
  claim places.count(diamond => later.has(diamond))
    == triangles.count(triangle => starts_a_light(triangle, line, later))

  if triangles.size > 0 {
    places_hold_the_lights(line, triangles[..triangles.size - 1], board, later)
  }
}
