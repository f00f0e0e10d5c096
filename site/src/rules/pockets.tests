import random
import ./grid { Pointing }
import ./masks { Mask }
import ./pictures
import ./plane
import ./samples {
  board_of, completions, dark, down, large_hexagon, light, middle, small_hexagon, up,
}

test "an empty hexagon has no pocket" { expect find(board_of(large_hexagon)).is_empty() }

test "each stranded triangle is a pocket" {
  found = find(board_of(small_hexagon, [light(0, 0), light(1, 1)]))
  expect found.map(pocket => pocket.crowd.keys()) == [[up(1, 0)], [down(0, 1)]]
  expect found.all(pocket => pocket.partners.is_empty())
}

test "pencil marks can wall a pocket off" {
  var board = board_of(small_hexagon)
  board.mark(dark(0, 0))
  board.mark(dark(1, 0))
  expect find(board)
    .has(Pocket { crowd: Set.of([up(0, 0), up(1, 0)]), partners: Set.of([down(0, 0)]) })
}

test "a region with as many upward triangles as downward ones can still be stuck" {
  board = board_of("  A\n AVAVAV\n     V")
  expect board.outline.count(triangle => triangle.pointing == :up) * 2 == board.outline.size
  expect find(board).map(pocket => (pocket.crowd.size, pocket.partners.size)) == [(2, 1), (2, 1)]
}

test "there's a pocket exactly when the board can't be filled" (seed: u32) {
  var rng = random.new(seed), board = board_of(large_hexagon)
  for _ in 0..rng.below(7) {
    diamond = board.outline.key_at(rng.below(24)).diamond(Shade.all[rng.below(3)])
    if rng.chance(0.5) { board.lay(diamond) } else { board.mark(diamond) }
  }

  expect find(board).is_empty() != completions(board, _ => true).is_empty()
}

// The plain definition: try every group of bare triangles that point one way, and keep those that
// outnumber their neighbors and have no smaller such group inside them.
fn smallest_crowds(board: Board, pointing: Pointing) -> List<Set<Triangle>> {
  bare = board.outline.keys().filter(it => it.pointing == pointing and board.is_bare(it))
  var found = List<Int>()
  for group in 1..(1 << bare.size) {
    if found.any(smaller => (smaller & group) == smaller) { continue }
    crowd = members(bare, group)
    if crowd.size > neighbors(crowd, board).size { found.push(group) }
  }

  found.map(group => members(bare, group))
}

// A group has one bit for each triangle.
fn members(triangles: [Triangle], group: Int) -> Set<Triangle> {
  var chosen = Set<Triangle>()
  for at, triangle in triangles {
    if (group >> at) % 2 == 1 { chosen.add(triangle) }
  }

  chosen
}

fn neighbors(crowd: Set<Triangle>, board: Board) -> Set<Triangle> {
  open = crowd.keys().flat_map(it => it.diamonds()).filter(diamond => board.is_open(diamond))
  Set.of(open.flat_map(diamond => [diamond.upward(), diamond.downward()])).difference(crowd)
}

// A filled mask with one patch lifted, and a few careless moves made in it.
fn muddled(take board: Board, seed: Int) -> Board {
  var rng = random.new(seed)
  center = plane.position(rng.sample(board.corners(), 1)[0])
  var laid = board.diamonds()
  laid.sort_with(
    (a, b) => plane.middle(a).distance_to(center) < plane.middle(b).distance_to(center)
  )
  for diamond in laid[..12] { board.lift(diamond) }
  for diamond in rng.sample(board.open_diamonds(), 2 + rng.below(6)) {
    if rng.chance(0.5) { board.lay(diamond) } else { board.mark(diamond) }
  }

  board
}

test "on every mask, each pocket is shown whole, and no other triangle is blamed" {
  set_time_limit(120s)
  picture = pictures.portrait(Mask.all[each(0..Mask.all.size)].blank_board())
  var boards_with_several = 0
  for seed in 0..30 {
    board = muddled(picture, seed)
    shown = find(board)
    expected = smallest_crowds(board, :up) + smallest_crowds(board, :down)
    expect expected.all(crowd => shown.count(pocket => pocket.crowd.has_all(crowd)) == 1)
    expect Set.of(shown.flat_map(pocket => pocket.crowd.keys()))
      == Set.of(expected.flat_map(crowd => crowd.keys()))
    expect shown.all(pocket => pocket.partners == neighbors(pocket.crowd, board))
    sizes = shown.map(pocket => pocket.crowd.size)
    expect sizes == sizes.sorted()
    if shown.size > 2 { boards_with_several += 1 }
  }

  expect boards_with_several >= 3
}
