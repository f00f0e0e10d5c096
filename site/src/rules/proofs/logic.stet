part of logic

spec fn is_possible(picture: Board, wanted: [Tally], board: Board) -> Bool {
  picture.is_full()
    and board.can_become(picture)
    and every tally in wanted { tally.is_met_by(picture) }
}

// Whether the board is as it was before, but for these new diamonds.
spec fn is_with(board: Board, before: Board, added: [Diamond]) -> Bool {
  identical(board.outline, before.outline)
    and identical(board.marks, before.marks)
    and added.all_distinct(diamond => diamond)
    and (every diamond in added { not before.has(diamond) })
    and every diamond: Diamond {
      board.has(diamond) == (before.has(diamond) or added.has(diamond))
    }
}

proof fn unchanged_boards_have_the_same_room(board: Board, before: Board) {
  require is_with(board, before, [])
  claim every diamond: Diamond { not board.is_open(diamond) or before.is_open(diamond) }

  prove every triangle, shade in before.shades { board.shades.has(triangle) } by {
    prove before.has(triangle.diamond(shade)) and board.has(triangle.diamond(shade))
  }
}
