// Pairs off as many of a board's bare triangles as it can, paying no attention to clues.
import ./board { Board }
import ./grid { Shade, Triangle }

// Gives the shade of each triangle that found a partner. The order of the upward triangles in
// `order` decides which of the largest pairings this is.
pub fn largest(board: Board, order: [Triangle]) -> Map<Triangle, Shade> {
  var paired = Map<Triangle, Shade>()
  for triangle in order {
    if triangle.pointing == :up {
      var asked = Set<Triangle>()
      _ = find_partner(board, triangle, edit paired, edit asked)
    }
  }

  paired
}

// A neighbor that's taken can still be had, if its present partner can find another.
fn find_partner(
  board: Board,
  triangle: Triangle,
  edit paired: Map<Triangle, Shade>,
  edit asked: Set<Triangle>,
) -> Bool {
  for shade in Shade.all {
    neighbor = triangle.partner(shade)
    if not board.is_open(triangle.diamond(shade)) or not asked.add(neighbor) { continue }
    rival = paired.get(neighbor).map(taken => neighbor.partner(taken))
    if rival is some(other) and not find_partner(board, other, edit paired, edit asked) { continue }
    paired[triangle] = shade
    paired[neighbor] = shade
    return true
  }

  false
}
