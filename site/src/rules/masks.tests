import ./samples { dark, light }

test "a board that's made with overlapping or stray diamonds loses just those" {
  board = Mask.pebble.board_with(diamonds: [light(3, 4), dark(3, 4), dark(0, Int.max_value())])
  expect board.diamonds() == [light(3, 4)]
}
