part of depth

// The corners at the far ends of this corner's two seams of that shade have depths, if they can.
spec fn has_spread(depths: Map<Corner, Int>, board: Board, corner: Corner, shade: Shade) -> Bool {
  every diamond: Diamond {
    if diamond.shade == shade
        and change_along(board, diamond) is not none
        and (diamond.seam().from == corner or diamond.seam().to == corner) {
      depths.has(diamond.seam().from) and depths.has(diamond.seam().to)
    }
  }
}

// If some numbering agrees with the known depths and every settled edge, that's what a survey
// finds.
pub proof fn a_survey_finds(
  depths: Map<Corner, Int>,
  board: Board,
  known: Map<Corner, Int>,
  truth: fn(Corner) -> Int,
  corner: Corner,
) {
  require is_survey(depths, board, known) and depths.has(corner)
  require every other, depth in known { truth(other) == depth }
  require every diamond: Diamond {
    if change_along(board, diamond) is some(change) {
      truth(diamond.seam().to) - truth(diamond.seam().from) == change
    }
  }

  claim depths[corner] == truth(corner)
  decreases place_in_queue(depths, corner)

  prove every diamond: Diamond {
    if leads_to(depths, board, diamond, corner) { depths[corner] == truth(corner) }
  } by {
    a_survey_finds(depths, board, known, truth, far_end(diamond, corner))
  }
}

spec fn far_end(diamond: Diamond, corner: Corner) -> Corner {
  require diamond.upward().is_drawable() or diamond.downward().is_drawable()

  if diamond.seam().to == corner { diamond.seam().from } else { diamond.seam().to }
}

// A survey of a full board reaches every corner that a survey of the same outline does.
pub proof fn surveys_reach_alike(
  depths: Map<Corner, Int>,
  board: Board,
  full_depths: Map<Corner, Int>,
  full: Board,
  known: Map<Corner, Int>,
  corner: Corner,
) {
  require full.is_full() and identical(board.outline, full.outline)
  require is_survey(depths, board, known)
    and is_survey(full_depths, full, known)
    and depths.has(corner)
  claim full_depths.has(corner)
  decreases place_in_queue(depths, corner)

  prove every diamond: Diamond {
    if leads_to(depths, board, diamond, corner) { full_depths.has(corner) }
  } by {
    surveys_reach_alike(depths, board, full_depths, full, known, far_end(diamond, corner))
    prove change_along(full, diamond) is not none
  }
}

spec fn laid(board: Board, diamond: Diamond) -> Int {
  if board.has(diamond) { 1 } else { 0 }
}

// The dark diamonds that lie across a level line, to the left of a corner on it.
spec fn darks_before(board: Board, column: Int, row: Int) -> Int {
  if not (0 < column <= Int.max_value() and 0 < row <= Int.max_value()) { return 0 }
  darks_before(board, column - 1, row)
    + laid(board, Diamond { column: column - 1, row: row - 1, shade: :dark })
}

// How much deeper a corner lies in the second filling than in the first. Counting along a level
// line needs no route round the holes.
spec fn sinking(first: Board, second: Board, corner: Corner) -> Int {
  3 * (
    darks_before(second, corner.column, corner.row) - darks_before(first, corner.column, corner.row)
  )
}

proof fn covered_once(board: Board, triangle: Triangle) {
  require board.is_full()
  claim laid(board, triangle.diamond(:light))
      + laid(board, triangle.diamond(:middle))
      + laid(board, triangle.diamond(:dark))
    == if board.outline.has(triangle) { 1 } else { 0 }
}

// Both fillings cover the same triangles in a row, so a difference in the darks above and below it
// is made up by a middle diamond.
proof fn darks_balance(first: Board, second: Board, column: Int, row: Int) {
  require first.is_full() and second.is_full() and identical(first.outline, second.outline)
  require 0 <= column <= Size.largest() + 1 and 0 <= row <= Size.largest()

  spec edge = Diamond { column, row, shade: :middle }
  claim darks_before(second, column, row + 1)
      - darks_before(second, column, row)
      - laid(second, edge)
    == darks_before(first, column, row + 1) - darks_before(first, column, row) - laid(first, edge)

  decreases column

  if column > 0 {
    darks_balance(first, second, column - 1, row)
    covered_once(first, Triangle { column: column - 1, row, pointing: :up })
    covered_once(second, Triangle { column: column - 1, row, pointing: :up })
    covered_once(first, Triangle { column: column - 1, row, pointing: :down })
    covered_once(second, Triangle { column: column - 1, row, pointing: :down })
  }
}

proof fn sinking_along(first: Board, second: Board, diamond: Diamond) {
  require first.is_full()
    and second.is_full()
    and identical(first.outline, second.outline)
    and first.touches(diamond)
  claim sinking(first, second, diamond.seam().to) - sinking(first, second, diamond.seam().from)
    == 3 * (laid(first, diamond) - laid(second, diamond))

  if diamond.shade != :dark { darks_balance(first, second, diamond.column, diamond.row) }

  // A light seam is the third side of its upward triangle, which both fillings cover once.
  if diamond.shade == :light {
    covered_once(first, diamond.upward())
    covered_once(second, diamond.upward())
  }
}

proof fn the_rim_sinks_as_one(
  rim: Map<Corner, Int>,
  blank: Board,
  start: Map<Corner, Int>,
  first: Board,
  second: Board,
) {
  require first.is_full() and second.is_full() and identical(first.outline, second.outline)
  require blank.outline == first.outline
    and blank.is_blank()
    and start.size == 1
    and is_survey(rim, blank, start)
  claim every corner, _ in rim {
    sinking(first, second, corner) == sinking(first, second, start.key_at(0))
  }

  prove every corner, _ in rim {
    sinking(first, second, corner) == sinking(first, second, start.key_at(0))
  } by {
    rim_corner_sinks(rim, blank, start, first, second, corner)
  }
}

proof fn rim_corner_sinks(
  rim: Map<Corner, Int>,
  blank: Board,
  start: Map<Corner, Int>,
  first: Board,
  second: Board,
  corner: Corner,
) {
  require first.is_full() and second.is_full() and identical(first.outline, second.outline)
  require blank.outline == first.outline
    and blank.is_blank()
    and start.size == 1
    and is_survey(rim, blank, start)
    and rim.has(corner)
  claim sinking(first, second, corner) == sinking(first, second, start.key_at(0))
  decreases place_in_queue(rim, corner)

  prove every diamond: Diamond {
    if leads_to(rim, blank, diamond, corner) {
      sinking(first, second, corner) == sinking(first, second, start.key_at(0))
    }
  } by {
    rim_corner_sinks(rim, blank, start, first, second, far_end(diamond, corner))
    prove first.touches(diamond) and not first.fits(diamond)
    sinking_along(first, second, diamond)
  }
}
