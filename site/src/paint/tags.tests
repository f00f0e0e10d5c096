import ../rules/clues { lines_through }
import ../rules/masks { Mask }

test "each tag that a mask could have is on its own line, outside the mask, and clear of the rest" {
  board = Mask.all[each(0..Mask.all.size)].blank_board()
  lines = board.outline.keys().flat_map(lines_through).filter(line => line.places(board).size > 1)
  tags = hang(Clues { rim: Map(), light_counts: Map.of(lines, line => (line, 1)) }, board)
  for index, tag in tags {
    under = plane.triangle_at(tag.center)
    expect tag.line.holds(under) and not board.outline.has(under)
    expect tags[..index].all(other => other.center.distance_to(tag.center) >= 0.75)
  }
}
