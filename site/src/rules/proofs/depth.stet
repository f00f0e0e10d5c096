part of depth

// The corners at the far ends of this corner's two seams of that shade have depths, if they can.
spec fn has_spread(depths: Map<Corner, Int>, board: Board, corner: Corner, shade: Shade) -> Bool {
  every diamond: Diamond {
    if diamond.shade == shade
        and change_along(board, diamond) is not none
        and (diamond.seam().from == corner or diamond.seam().to == corner) {
      depths.has(diamond.seam().from) and depths.has(diamond.seam().to)
    }
  }
}
