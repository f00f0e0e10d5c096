// The one convention for depth. A visible edge goes one step deeper to the left, up to the right,
// or down to the right. Those are the ways that seams run. Nothing here knows how the picture is
// lit.
import ./board { Board, only_open_pairings_get_laid }
import ./facing { Facing }
import ./gauge { Gauge }
import ./grid { Corner, Diamond, Shade, Triangle }

part proofs/depth
part proofs/routes

pub const along_edge = 1

// The hidden seam is a diagonal of a cube's face, so it spans two edges that run the other way.
pub const across_face = -2

// How much deeper a seam ends than it starts. That isn't known while its pairing is still open.
pub fn change_along(board: Board, diamond: Diamond) -> Int? {
  if board.has(diamond) { return across_face }
  if board.is_open(diamond) or not board.touches(diamond) { return none }
  along_edge
}

// A walk round a covered triangle ends at the depth where it began.
pub proof fn depths_agree_round_a_triangle(board: Board, triangle: Triangle) {
  require board.shades.has(triangle)
  claim every shade: Shade { change_along(board, triangle.diamond(shade)) is not none }
  claim Shade.all.sum(shade => change_along(board, triangle.diamond(shade)) else 0) == 0
}

// Carries the known depths along every settled edge, to all the corners that can be reached.
pub fn survey(board: Board, take known: Map<Corner, Int>) -> Map<Corner, Int> {
  claim is_survey(result, board, old known)

  // A Map keeps its order, so it serves as the queue too.
  var next = 0
  while next < known.size {
    invariant 0 <= next <= known.size
      and includes(known, old known)
      and are_measured(known, board, old known)
    invariant every at in 0..next {
      every shade: Shade { has_spread(known, board, known.key_at(at), shade) }
    }

    (corner, depth) = (known.key_at(next), known.value_at(next))
    next += 1
    for index, shade in Shade.all {
      invariant 1 <= next <= known.size
        and known.key_at(next - 1) == corner
        and known.get(corner) == depth
      invariant includes(known, old known) and are_measured(known, board, old known)
      invariant every at in 0..next - 1 {
        every done: Shade { has_spread(known, board, known.key_at(at), done) }
      }

      invariant every done in Shade.all[..index] { has_spread(known, board, corner, done) }

      (ahead, behind) = (corner.seam_leaving(shade), corner.seam_arriving(shade))
      if not known.has(ahead.seam().to) and change_along(board, ahead) is some(change) {
        known[ahead.seam().to] = depth + change
      }

      if not known.has(behind.seam().from) and change_along(board, behind) is some(change) {
        known[behind.seam().from] = depth - change
      }
    }
  }

  known
}

// A survey keeps the known depths, stops at no settled edge, and makes up no depth.
pub spec fn is_survey(depths: Map<Corner, Int>, board: Board, known: Map<Corner, Int>) -> Bool {
  includes(depths, known) and are_measured(depths, board, known) and every diamond: Diamond {
    if change_along(board, diamond) is not none {
      depths.has(diamond.seam().from) == depths.has(diamond.seam().to)
    }
  }
}

pub spec fn includes(depths: Map<Corner, Int>, known: Map<Corner, Int>) -> Bool {
  every corner, depth in known { depths.get(corner) == depth }
}

// Each depth was either known, or measured along one edge from a corner that came before it.
spec fn are_measured(depths: Map<Corner, Int>, board: Board, known: Map<Corner, Int>) -> Bool {
  every corner, _ in depths {
    known.has(corner) or any diamond: Diamond { leads_to(depths, board, diamond, corner) }
  }
}

spec fn leads_to(depths: Map<Corner, Int>, board: Board, diamond: Diamond, corner: Corner) -> Bool {
  change = change_along(board, diamond) else return false
  (from, to) = (diamond.seam().from, diamond.seam().to)
  depths.has(from)
    and depths.has(to)
    and depths[to] - depths[from] == change
    and if place_in_queue(depths, from) < place_in_queue(depths, to) {
      corner == to
    } else {
      corner == from
    }
}

spec fn place_in_queue(depths: Map<Corner, Int>, corner: Corner) -> Int {
  depths.position(corner) else 0
}

// The depths that a player may be shown. There are none while they clash.
pub fn measure(board: Board, rim: Map<Corner, Int>) -> Map<Corner, Int>? {
  claim (result is none) == do_routes_clash(board, rim)
  claim if result is some(depths) { are_given_by_routes(depths, board, rim) }

  depths = survey(board, rim)
  proof a_survey_tells_what_routes_give(depths, board, rim)
  if have_a_misfit(depths, board) { none } else { depths }
}

// A walk of any length, which may go round in circles. Each step is along a pairing's seam, in
// either direction.
pub spec data Route { steps: [Diamond], end: Corner }

// Whether the route starts at the rim, and keeps to seams that are settled.
pub spec fn Route.runs_on(self, board: Board, rim: Map<Corner, Int>) -> Bool {
  decreases @steps.size

  last = @steps.last() else return rim.has(@end)
  can_arrive(board, last, @end)
    and Route { steps: @steps[..@steps.size - 1], end: far_end(last, @end) }.runs_on(board, rim)
}

// The depth that a player comes to by counting along the route.
pub spec fn Route.depth(self, board: Board, rim: Map<Corner, Int>) -> Int {
  decreases @steps.size

  last = @steps.last() else return rim.get(@end) else 0
  if not can_arrive(board, last, @end) { return 0 }
  Route { steps: @steps[..@steps.size - 1], end: far_end(last, @end) }.depth(board, rim)
    + change_toward(board, last, @end)
}

spec fn can_arrive(board: Board, step: Diamond, end: Corner) -> Bool {
  change_along(board, step) is not none and (step.seam().from == end or step.seam().to == end)
}

spec fn change_toward(board: Board, step: Diamond, end: Corner) -> Int {
  change = change_along(board, step) else return 0
  if step.seam().to == end { change } else { -change }
}

pub spec fn do_routes_clash(board: Board, rim: Map<Corner, Int>) -> Bool {
  any first: Route {
    any second: Route {
      first.runs_on(board, rim)
        and second.runs_on(board, rim)
        and first.end == second.end
        and first.depth(board, rim) != second.depth(board, rim)
    }
  }
}

// Every route gives the depth that's at its end, and there's no depth where no route goes.
pub spec fn are_given_by_routes(
  depths: Map<Corner, Int>,
  board: Board,
  rim: Map<Corner, Int>,
) -> Bool {
  (every route: Route {
    if route.runs_on(board, rim) {
      depths.has(route.end) and depths[route.end] == route.depth(board, rim)
    }
  }) and every corner, depth in depths { some_route_gives(board, rim, corner, depth) }
}

pub spec fn some_route_gives(
  board: Board,
  rim: Map<Corner, Int>,
  corner: Corner,
  depth: Int,
) -> Bool {
  any route: Route {
    route.end == corner and route.runs_on(board, rim) and route.depth(board, rim) == depth
  }
}

// The depths in a finished picture, where the corner that's nearest to the viewer is 0.
pub fn of_picture(board: Board) -> Map<Corner, Int> {
  start = board.outline.key_at(0).corners()[0]
  depths = survey(board, Map.of_pairs([(start, 0)]))
  nearest = depths.values().min() else panic("a survey keeps its start")
  Map.of_pairs(depths.map((corner, depth) => (corner, depth - nearest)))
}

// Whether the depths at the ends of some edge break the convention. A player's board is unfinished,
// so this passes over an edge that's still open, or that has an end with no depth.
fn have_a_misfit(depths: Map<Corner, Int>, board: Board) -> Bool {
  claim result == any diamond: Diamond { is_misfit(depths, board, diamond) }

  board.outline.any(triangle => Shade.all.any(shade => {
    diamond = triangle.diamond(shade)
    change = change_along(board, diamond) else return false
    measured_change(depths, diamond) is some(measured) and measured != change
  }))
}

// A maker needs more of its picture than that it has no misfit. Here every edge must be settled,
// and have a depth at both ends.
pub fn are_consistent(depths: Map<Corner, Int>, board: Board) -> Bool {
  claim result == fit_every_edge(depths, board)

  board.outline.all(triangle => Shade.all.all(shade => {
    diamond = triangle.diamond(shade)
    measured_change(depths, diamond) is some(measured) and change_along(board, diamond) == measured
  }))
}

// How much deeper these depths make a seam's end than its start, if they have both.
fn measured_change(depths: Map<Corner, Int>, diamond: Diamond) -> Int? {
  from = try depths.get(diamond.seam().from)
  to = try depths.get(diamond.seam().to)
  to - from
}

pub spec fn fit_every_edge(depths: Map<Corner, Int>, board: Board) -> Bool {
  every diamond: Diamond {
    if board.touches(diamond) { fit_edge(depths, board, diamond) }
  }
}

spec fn fit_edge(depths: Map<Corner, Int>, board: Board, diamond: Diamond) -> Bool {
  (from, to) = (diamond.seam().from, diamond.seam().to)
  depths.has(from)
    and depths.has(to)
    and change_along(board, diamond) is some(change)
    and depths[to] - depths[from] == change
}

// This is the convention in the page's own words, with its own numbers. Along a diamond's edge, a
// step left, up-right or down-right goes 1 deeper. The same step across its middle comes 2 nearer.
// The steps are those on the screen, and the depths are those shown, whichever way up the board is.
pub proof fn depths_follow_the_stated_convention(
  depths: Map<Corner, Int>,
  board: Board,
  diamond: Diamond,
  from: Corner,
  to: Corner,
  gauge: Gauge,
) {
  require fit_every_edge(depths, board) and board.has(diamond)
  require diamond.corners().has(from) and diamond.corners().has(to)
  require is_a_stated_step(from, to, gauge.facing)
  claim depths.has(from) and depths.has(to)
  claim gauge.reading(depths[to]) - gauge.reading(depths[from])
    == if is_in_both_halves(diamond, from) and is_in_both_halves(diamond, to) { -2 } else { 1 }

  prove diamond.upward().is_drawable() and diamond.downward().is_drawable()
  prove every shade: Shade { fit_edge(depths, board, diamond.upward().diamond(shade)) }
  prove every shade: Shade { fit_edge(depths, board, diamond.downward().diamond(shade)) }
}

// On an upright board, each row starts half a side further left than the one above it.
spec fn is_a_stated_step(from: Corner, to: Corner, facing: Facing) -> Bool {
  rows_down = (to.row - from.row) * facing.sign
  halves_right = 2 * (to.column - from.column) * facing.sign - rows_down
  (halves_right == -2 and rows_down == 0) or (halves_right == 1 and rows_down.abs() == 1)
}

spec fn is_in_both_halves(diamond: Diamond, corner: Corner) -> Bool {
  is_corner_of(diamond.upward(), corner) and is_corner_of(diamond.downward(), corner)
}

// See the drawing in grid.stet: both of a cell's triangles have A and C, and one has D or B.
spec fn is_corner_of(triangle: Triangle, corner: Corner) -> Bool {
  (columns, rows) = (corner.column - triangle.column, corner.row - triangle.row)
  0 <= columns <= 1
    and 0 <= rows <= 1
    and if triangle.pointing == :up { columns <= rows } else { rows <= columns }
}

// Whether these are the depths that the outline alone gives, starting from one corner.
pub spec fn is_rim(rim: Map<Corner, Int>, board: Board) -> Bool {
  any blank: Board {
    any start: Map<Corner, Int> {
      blank.outline == board.outline
        and blank.is_blank()
        and start.size == 1
        and is_survey(rim, blank, start)
    }
  }
}

// If the depths from the rim fit one way of filling an outline, they fit every way, even round the
// holes.
pub proof fn every_filling_has_consistent_depths(
  rim: Map<Corner, Int>,
  first: Board,
  first_depths: Map<Corner, Int>,
  second: Board,
  second_depths: Map<Corner, Int>,
) {
  require first.is_full()
    and second.is_full()
    and identical(first.outline, second.outline)
    and is_rim(rim, first)
  require is_survey(first_depths, first, rim) and fit_every_edge(first_depths, first)
  require is_survey(second_depths, second, rim)
  claim fit_every_edge(second_depths, second)

  prove every blank: Board {
    every start: Map<Corner, Int> {
      if blank.outline == first.outline
          and blank.is_blank()
          and start.size == 1
          and is_survey(rim, blank, start) {
        every corner, _ in rim {
          sinking(first, second, corner) == sinking(first, second, start.key_at(0))
        }
      }
    }
  } by {
    the_rim_sinks_as_one(rim, blank, start, first, second)
  }

  spec level = if rim.size == 0 { 0 } else { sinking(first, second, rim.key_at(0)) }
  prove every corner, _ in rim { sinking(first, second, corner) == level }
  prove every corner, _ in first_depths { second_depths.has(corner) } by {
    surveys_reach_alike(first_depths, first, second_depths, second, rim, corner)
  }

  prove every diamond: Diamond {
    if first.touches(diamond) {
      sinking(first, second, diamond.seam().to) - sinking(first, second, diamond.seam().from)
        == 3 * (laid(first, diamond) - laid(second, diamond))
    }
  } by {
    sinking_along(first, second, diamond)
  }

  prove every corner, depth in second_depths {
    depth == (first_depths.get(corner) else 0) + sinking(first, second, corner) - level
  } by {
    a_survey_finds(
      second_depths,
      second,
      rim,
      at => (first_depths.get(at) else 0) + sinking(first, second, at) - level,
      corner,
    )
  }
}

// A depth that's measured on an unfinished board stays right, however the board is then filled.
pub proof fn measured_depths_last(
  measured: Map<Corner, Int>,
  board: Board,
  known: Map<Corner, Int>,
  later: Board,
  depths: Map<Corner, Int>,
) {
  require is_survey(measured, board, known) and board.can_become(later)
  require fit_every_edge(depths, later) and includes(depths, known)
  claim includes(depths, measured)

  prove every diamond: Diamond {
    if change_along(board, diamond) is some(change) {
      later.touches(diamond) and change_along(later, diamond) == change
    }
  } by {
    if later.has(diamond) { only_open_pairings_get_laid(board, later, diamond) }
  }

  prove every corner, depth in measured { depth == (depths.get(corner) else 0) } by {
    a_survey_finds(measured, board, known, at => depths.get(at) else 0, corner)
  }
}
