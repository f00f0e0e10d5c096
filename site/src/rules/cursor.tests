import ./masks { Mask }

test "the arrow keys reach every triangle of every mask" {
  board = Mask.all[each(0..Mask.all.size)].blank_board()
  var reached = Set<Triangle>(), waiting: List<Triangle> = [board.outline.key_at(0)]
  while waiting.pop() is some(triangle) {
    if reached.add(triangle) {
      waiting += Direction.all.map(way => moved(board, triangle, way))
    }
  }

  expect reached == board.outline
}
