import random
import ./samples {
  board_of, completions, dark, down, large_hexagon, light, middle, small_hexagon, up,
}

test "an empty hexagon has no pocket" { expect find(board_of(large_hexagon)).is_empty() }

test "each stranded triangle is a pocket" {
  found = find(board_of(small_hexagon, [light(0, 0), light(1, 1)]))
  expect found.map(pocket => pocket.crowd.keys()) == [[up(1, 0)], [down(0, 1)]]
  expect found.all(pocket => pocket.partners.is_empty())
}

test "pencil marks can wall a pocket off" {
  var board = board_of(small_hexagon)
  board.mark(dark(0, 0))
  board.mark(dark(1, 0))
  expect find(board)
    .has(Pocket { crowd: Set.of([up(0, 0), up(1, 0)]), partners: Set.of([down(0, 0)]) })
}

test "a region with as many upward triangles as downward ones can still be stuck" {
  board = board_of("  A\n AVAVAV\n     V")
  expect board.outline.count(triangle => triangle.pointing == :up) * 2 == board.outline.size
  expect find(board).map(pocket => (pocket.crowd.size, pocket.partners.size)) == [(2, 1), (2, 1)]
}

test "there's a pocket exactly when the board can't be filled" (seed: u32) {
  var rng = random.new(seed), board = board_of(large_hexagon)
  for _ in 0..rng.below(7) {
    diamond = board.outline.key_at(rng.below(24)).diamond(Shade.all[rng.below(3)])
    if rng.chance(0.5) { board.lay(diamond) } else { board.mark(diamond) }
  }

  expect find(board).is_empty() != completions(board, _ => true).is_empty()
  expect find(board) == search(board)
}
