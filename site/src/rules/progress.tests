import ./samples { dark, light, middle }

test "a mark that a diamond has covered is still kept" {
  var board = Mask.pebble.blank_board(), progress = Progress {}
  board.mark(light(3, 4))
  board.lay(middle(3, 4))
  progress.keep(:pebble, 1, board, false)
  expect progress.work_on(:pebble).board(:pebble) == board
}

test "a save with overlapping or stray diamonds loses just those" {
  work = Work { diamonds: [light(3, 4), dark(3, 4), dark(0, Int.max_value())] }
  expect work.board(:pebble).diamonds() == [light(3, 4)]
}
