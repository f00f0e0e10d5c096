// Moves the keyboard's cursor from one triangle to another, and from one tag to another.
import ./board { Board }
import ./clues { Clues, Line }
import ./grid { Triangle }

pub type Direction = left | right | up | down

// Gives the nearest triangle that lies that way, so holes are jumped. At the rim it stays put.
pub fn moved(board: Board, from: Triangle, direction: Direction) -> Triangle {
  choices = board.outline.keys().filter(other => match direction {
    :left => other.row == from.row and across(other) < across(from)
    :right => other.row == from.row and across(other) > across(from)
    :up => other.row == from.row - 1
    :down => other.row == from.row + 1
  })

  choices.min_by(other => (across(other) - across(from)).abs()) else from
}

// How far right a triangle's center is, in half sides.
fn across(triangle: Triangle) -> Int {
  2 * triangle.column - triangle.row + (if triangle.pointing == :up { 0 } else { 1 })
}

// Goes through the rows that have tags, and then the columns. Past either end there's none.
pub fn next_line(clues: Clues, from: Line?, is_backward: Bool) -> Line? {
  var lines = clues.light_counts.keys().sorted_by(line => match line {
    :row(row) => (0, row)
    :column(column) => (1, column)
  })

  if is_backward { lines.reverse() }
  current = from else return lines.first()
  lines.get((lines.find(current) else panic("a line that's studied has a tag")) + 1)
}
