// Moves the keyboard's cursor from one triangle to another.
import ./board { Board }
import ./grid { Triangle }

pub type Direction = left | right | up | down

// Gives the nearest triangle that lies that way, so holes are jumped. At the rim it stays put.
pub fn moved(board: Board, from: Triangle, direction: Direction) -> Triangle {
  choices = board.outline.keys().filter(other => match direction {
    :left => other.row == from.row and across(other) < across(from)
    :right => other.row == from.row and across(other) > across(from)
    :up => other.row == from.row - 1
    :down => other.row == from.row + 1
  })

  choices.min_by(other => (across(other) - across(from)).abs()) else from
}

// How far right a triangle's center is, in half sides.
fn across(triangle: Triangle) -> Int {
  2 * triangle.column - triangle.row + (if triangle.pointing == :up { 0 } else { 1 })
}
