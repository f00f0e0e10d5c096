part of depth

spec fn is_misfit(depths: Map<Corner, Int>, board: Board, diamond: Diamond) -> Bool {
  change_along(board, diamond) is not none
    and depths.has(diamond.seam().from)
    and depths.has(diamond.seam().to)
    and not fit_edge(depths, board, diamond)
}

// A survey takes one route to each corner. Looking at each edge once then speaks for all the
// others.
proof fn a_survey_tells_what_routes_give(
  depths: Map<Corner, Int>,
  board: Board,
  rim: Map<Corner, Int>,
) {
  require is_survey(depths, board, rim)

  spec has_misfit = any diamond: Diamond { is_misfit(depths, board, diamond) }
  claim has_misfit == do_routes_clash(board, rim)
  claim has_misfit or are_given_by_routes(depths, board, rim)

  prove every corner, depth in depths { some_route_gives(board, rim, corner, depth) } by {
    a_survey_follows_a_route(depths, board, rim, corner)
  }

  // A misfit's end can be come to directly, or by way of its start.
  prove every diamond: Diamond {
    if is_misfit(depths, board, diamond) { do_routes_clash(board, rim) }
  } by {
    a_route_goes_on(board, rim, diamond, diamond.seam().to, depths[diamond.seam().from])
  }

  prove every route: Route {
    if not has_misfit and route.runs_on(board, rim) {
      depths.has(route.end) and depths[route.end] == route.depth(board, rim)
    }
  } by {
    routes_keep_to_depths_that_fit(route, depths, board, rim)
  }
}

proof fn a_survey_follows_a_route(
  depths: Map<Corner, Int>,
  board: Board,
  rim: Map<Corner, Int>,
  corner: Corner,
) {
  require is_survey(depths, board, rim) and depths.has(corner)
  claim some_route_gives(board, rim, corner, depths[corner])
  decreases place_in_queue(depths, corner)

  if rim.has(corner) {
    a_route_gives_its_depth(Route { steps: [], end: corner }, board, rim)
  }

  prove every diamond: Diamond {
    if leads_to(depths, board, diamond, corner) {
      some_route_gives(board, rim, corner, depths[corner])
    }
  } by {
    a_survey_follows_a_route(depths, board, rim, far_end(diamond, corner))
    a_route_goes_on(board, rim, diamond, corner, depths[far_end(diamond, corner)])
  }
}

proof fn a_route_goes_on(
  board: Board,
  rim: Map<Corner, Int>,
  step: Diamond,
  end: Corner,
  depth: Int,
) {
  require can_arrive(board, step, end) and some_route_gives(board, rim, far_end(step, end), depth)
  claim some_route_gives(board, rim, end, depth + change_toward(board, step, end))

  prove every route: Route {
    if route.end == far_end(step, end)
        and route.runs_on(board, rim)
        and route.depth(board, rim) == depth {
      some_route_gives(board, rim, end, depth + change_toward(board, step, end))
    }
  } by {
    spec longer = Route { steps: route.steps + [step], end }
    prove longer.steps[..longer.steps.size - 1] == route.steps
    prove longer.runs_on(board, rim)
    prove longer.depth(board, rim) == depth + change_toward(board, step, end)
    a_route_gives_its_depth(longer, board, rim)
  }
}

proof fn a_route_gives_its_depth(route: Route, board: Board, rim: Map<Corner, Int>) {
  require route.runs_on(board, rim)
  claim some_route_gives(board, rim, route.end, route.depth(board, rim))
}

proof fn routes_keep_to_depths_that_fit(
  route: Route,
  depths: Map<Corner, Int>,
  board: Board,
  rim: Map<Corner, Int>,
) {
  require is_survey(depths, board, rim) and route.runs_on(board, rim)
  require every diamond: Diamond { not is_misfit(depths, board, diamond) }
  claim depths.has(route.end) and depths[route.end] == route.depth(board, rim)
  decreases route.steps.size

  if route.steps.last() is some(last) {
    routes_keep_to_depths_that_fit(
      Route { steps: route.steps[..route.steps.size - 1], end: far_end(last, route.end) },
      depths,
      board,
      rim,
    )
  }
}
