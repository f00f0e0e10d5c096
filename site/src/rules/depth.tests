import random
import ./clues { Clues }
import ./masks { Mask }
import ./pictures
import ./plane { position }
import ./pockets
import ./samples {
  board_of, completions, corner_at, cube, is_a_deeper_way, large_hexagon, light, nook,
  small_hexagon,
}

const rim = [(0, 0), (1, 0), (2, 1), (2, 2), (1, 2), (0, 1)]

test "a cube's middle corner is nearest, and a nook's is deepest" {
  (bulging, hollow) = (of_picture(cube()), of_picture(nook()))
  expect bulging[corner_at(1, 1)] == 0
  expect rim.map(((column, row)) => bulging[corner_at(column, row)]) == [2, 1, 2, 1, 2, 1]
  expect hollow[corner_at(1, 1)] == 2
  expect rim.map(((column, row)) => hollow[corner_at(column, row)]) == [1, 0, 1, 0, 1, 0]
}

test "a corner has no depth until a diamond or a pencil mark reaches it" {
  known = Map.of_pairs([(corner_at(0, 0), 2)])
  var board = board_of(small_hexagon)
  expect survey(board, known).size == 6
  board.mark(light(0, 0))
  expect survey(board, known)[corner_at(1, 1)] == 3
}

test "each of a hexagon's twenty pictures has its own depths" {
  pictures = completions(board_of(large_hexagon), _ => true)
  corners = of_picture(pictures[0]).keys()
  reliefs = pictures.map(of_picture).map(depths => corners.map(corner => depths[corner]))
  expect pictures.size == 20 and Set.of(reliefs).size == 20
}

// The proof of the convention takes each row to start half a side further left. This goes by where
// corners are really drawn.
test "on the screen, a step left, up-right or down-right along an edge goes 1 deeper" {
  picture = pictures.portrait(Mask.all[each(0..Mask.all.size)].blank_board())
  depths = of_picture(picture)
  for diamond in picture.diamonds() {
    corners = diamond.corners()
    for at, from in corners {
      to = corners[(at + 1) % 4]
      is_deeper = is_a_deeper_way(position(to) - position(from))
      expect depths[to] - depths[from] == if is_deeper { 1 } else { -1 }
    }
  }

  expect depths.values().min() == 0 and are_consistent(depths, picture)
}

test "no depths fit round a hole that has more triangles pointing one way" {
  rings = completions(board_of("AVAVA\nVA.AV\n VAV"), _ => true)
  expect rings.map(ring => are_consistent(of_picture(ring), ring)) == [false, false]
}

// The steps that a route may take, found from what's drawn and where, with the change of each.
fn drawn_steps(board: Board) -> List<(Corner, Corner, Int)> {
  var lines = (board.border() + board.marks.keys()).map(it => (it.seam().from, it.seam().to, 1))
  for diamond in board.diamonds() {
    corners = diamond.corners()
    for at, corner in corners { lines.push((corner, corners[(at + 1) % 4], 1)) }

    lines.push((corners[0], corners[2], -2))
  }

  lines.flat_map(((from, to, size)) => {
    is_deeper = is_a_deeper_way(position(to) - position(from))
    change = if is_deeper { size } else { -size }
    [(from, to, change), (to, from, -change)]
  })
}

// Takes every step until nothing is new, or until some corner is given a second depth.
fn walk_everywhere(board: Board, take depths: Map<Corner, Int>) -> Map<Corner, Int>? {
  steps = drawn_steps(board)
  loop {
    reached = depths.size
    for (from, to, change) in steps {
      wanted = (depths.get(from) else continue) + change
      if depths.get_or_insert(to, wanted) != wanted { return none }
    }

    if depths.size == reached { return depths }
  }
}

test "on careless boards, depths are as a plain walk finds them, and a clash has a pocket" {
  set_time_limit(120s)
  blank = Mask.all[each(0..Mask.all.size)].blank_board()
  start = Clues(pictures.portrait(blank)).rim
  var rng = random.new(1), kinds = Set<(Bool, Bool)>()
  for _ in 0..20 {
    var board = copy blank
    for diamond in rng.sample(blank.open_diamonds(), blank.outline.size / 3) {
      if rng.chance(0.7) { board.lay(diamond) } else { board.mark(diamond) }
      measured = measure(board, start)
      expect measured == walk_everywhere(board, start)
      kinds.add((measured is none, pockets.find(board).is_empty()))
    }
  }

  // Each is whether the depths clash, and whether the board is free of pockets.
  expect kinds == Set.of([(false, true), (false, false), (true, false)])
}
