// Moves the keyboard's cursor from one triangle to another, and from one tag to another.
import ./board { Board }
import ./clues { Clues, Line }
import ./facing { Facing }
import ./grid { Triangle }

pub type Direction = left | right | up | down

// The triangles row by row, from the screen's top left.
pub fn reading_order(board: Board, facing: Facing) -> List<Triangle> {
  if facing == :turned { board.outline.keys().reversed() } else { board.outline.keys() }
}

// Gives the nearest triangle that lies that way on the screen, so holes are jumped. At the rim it
// stays put.
pub fn moved(board: Board, facing: Facing, from: Triangle, direction: Direction) -> Triangle {
  claim if any other in board.outline { lies_toward(direction, facing, from, other) } {
    board.outline.has(result) and lies_toward(direction, facing, from, result)
  } else {
    result == from
  }

  choices = reading_order(board, facing).filter(other => {
    rows_down = (other.row - from.row) * facing.sign
    halves_right = (across(other) - across(from)) * facing.sign
    match direction {
      :left => rows_down == 0 and halves_right < 0
      :right => rows_down == 0 and halves_right > 0
      :up => rows_down == -1
      :down => rows_down == 1
    }
  })

  choices.min_by(other => (across(other) - across(from)).abs()) else from
}

// On a turned board, any two triangles lie as they'd lie upright if they changed places.
spec fn lies_toward(direction: Direction, facing: Facing, from: Triangle, to: Triangle) -> Bool {
  (start, end) = if facing == :turned { (to, from) } else { (from, to) }
  match direction {
    :left => is_left_of(end, start)
    :right => is_left_of(start, end)
    :up => end.row == start.row - 1
    :down => end.row == start.row + 1
  }
}

spec fn is_left_of(a: Triangle, b: Triangle) -> Bool {
  is_first_in_cell = a.column == b.column and a.pointing == :up and b.pointing == :down
  a.row == b.row and (a.column < b.column or is_first_in_cell)
}

// How far right a triangle's center is, in half sides.
fn across(triangle: Triangle) -> Int {
  2 * triangle.column - triangle.row + (if triangle.pointing == :up { 0 } else { 1 })
}

// Goes down the screen through the rows that have tags, and then across it through the columns.
// Past either end there's none.
pub fn next_line(clues: Clues, facing: Facing, from: Line?, is_backward: Bool) -> Line? {
  var lines = clues.light_counts.keys().sorted_by(line => match line {
    :row(row) => (0, row * facing.sign)
    :column(column) => (1, column * facing.sign)
  })

  if is_backward { lines.reverse() }
  current = from else return lines.first()
  lines.get((lines.find(current) else panic("a line that's studied has a tag")) + 1)
}
