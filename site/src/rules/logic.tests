import random { Rng }
import ./clues { Line, lines_through }
import ./depth
import ./samples {
  board_of, completions, corner_at, cube, large_hexagon, light, nook, small_hexagon,
}

test "with no clues, nothing tells a cube from a nook" {
  expect next_step(Clues(cube()), board_of(small_hexagon), 5) is none
}

test "a count of one lays the light diamond, and a count of none forbids it" {
  var clues = Clues(cube())
  clues.light_counts[:row(0)] = 1
  expect next_step(clues, board_of(small_hexagon), 0) is some(:lay(_, laid))
    and laid == [light(0, 0)]
  clues.light_counts[:row(0)] = 0
  expect next_step(clues, board_of(small_hexagon), 0) is some(:forbid(_, _))
}

test "one depth settles a hexagon" {
  picture = each(cube(), nook())
  var clues = Clues(picture), board = board_of(small_hexagon)
  clues.depths[corner_at(1, 1)] = depth.of_picture(picture)[corner_at(1, 1)]
  advance(clues, edit board, 0)
  expect board.shades == picture.shades
}

const hexagon_pictures = completions(board_of(large_hexagon), _ => true)

fn random_clues(picture: Board, edit rng: Rng) -> Clues {
  var clues = Clues(picture)
  for line in rng.sample(picture.outline.keys().flat_map(lines_through), rng.below(5)) {
    clues.light_counts[line] = line.light_count(picture)
  }

  for corner in rng.sample(picture.corners(), rng.below(4)) {
    clues.depths[corner] = depth.of_picture(picture)[corner]
  }

  clues
}

test "no step goes against a picture that meets the clues" (seed: u32) {
  var rng = random.new(seed)
  picture = hexagon_pictures[rng.below(hexagon_pictures.size)]
  clues = random_clues(picture, edit rng)
  var board = board_of(large_hexagon)
  advance(clues, edit board, rng.below(6))
  expect board.diamonds().all(diamond => picture.has(diamond))
  expect not board.marks.any(mark => picture.has(mark))
}

test "sweeping leads where single steps do" (seed: u32) {
  var rng = random.new(seed)
  picture = hexagon_pictures[rng.below(hexagon_pictures.size)]
  clues = random_clues(picture, edit rng)
  var swept = board_of(large_hexagon), stepped = board_of(large_hexagon)
  foresight = rng.below(4)
  advance(clues, edit swept, foresight)
  while next_step(clues, stepped, foresight) is some(step) { step.apply(edit stepped) }

  expect swept.shades == stepped.shades and swept.open_diamonds() == stepped.open_diamonds()
}
