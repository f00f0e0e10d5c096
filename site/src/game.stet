// The puzzle that's being worked on.
import ./rules/masks { Mask }
import ./rules/puzzle { Puzzle }

pub var mask = Mask.pebble
pub var board = Mask.pebble.blank_board()

pub live puzzle = Puzzle(@mask, 1)
