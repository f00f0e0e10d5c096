import json
import random
import ./grid { Shade }
import ./samples { dark, light, middle }
import ./stroke { Tool, toggle }

test "a mark that a diamond has covered is still kept" {
  var board = Mask.pebble.blank_board(), progress = Progress {}
  board.mark(light(3, 4))
  board.lay(middle(3, 4))
  progress.keep(:pebble, Work {}, 1, board, false)
  expect progress.work_on(:pebble).board(:pebble) == board
}

test "a save with overlapping or stray diamonds loses just those" {
  work = Work { diamonds: [light(3, 4), dark(3, 4), dark(0, Int.max_value())] }
  expect work.board(:pebble).diamonds() == [light(3, 4)]
}

test "any taps on any masks come back from the saved text" (seed: u32) {
  var rng = random.new(seed), progress = Progress {}, boards = Map<Mask, Board>()
  for mask in rng.sample(Mask.all, 3) {
    var board = mask.blank_board()
    for _ in 0..rng.below(80) {
      diamond = board.outline.key_at(rng.below(board.outline.size)).diamond(Shade.all[rng.below(3)])
      toggle(edit board, Tool.all[rng.below(2)], diamond)
    }

    progress.keep(mask, Work {}, seed, board, false)
    boards[mask] = board
  }

  restored = json.decode<Progress>(json.encode(progress))
  for mask, board in boards {
    expect restored.work_on(mask).board(mask) == board and restored.work_on(mask).number == seed
  }
}
