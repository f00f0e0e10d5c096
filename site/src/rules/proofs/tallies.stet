part of tallies

// Any filling that has these depths meets the tally.
spec fn Tally.is_true_run(
  self,
  board: Board,
  corner: Corner,
  wanted: Int,
  known: Map<Corner, Int>,
) -> Bool {
  every picture: Board {
    every depths: Map<Corner, Int> {
      if identical(picture.outline, board.outline)
          and fit_every_edge(depths, picture)
          and includes(depths, known)
          and depths.get(corner) == wanted {
        @is_met_by(picture)
      }
    }
  }
}

// How much deeper a row of seams ends than it starts.
spec fn descent(seams: [Diamond], picture: Board) -> Int {
  seams.size - 3 * seams.count(diamond => picture.has(diamond))
}

// However the board is filled, these seams make up the difference in depth between the two corners.
spec fn leads(seams: [Diamond], way: Way, start: Corner, end: Corner, board: Board) -> Bool {
  every picture: Board {
    every depths: Map<Corner, Int> {
      if identical(picture.outline, board.outline)
          and fit_every_edge(depths, picture)
          and depths.has(start) {
        depths.has(end)
          and descent(seams, picture)
            == if way == :deeper {
              depths[end] - depths[start]
            } else {
              depths[start] - depths[end]
            }
      }
    }
  }
}
