part of pairing

spec fn is_confined(board: Board, triangle: Triangle, partners: SpecSet<Triangle>) -> Bool {
  every shade: Shade {
    not board.is_open(triangle.diamond(shade)) or partners.has(triangle.partner(shade))
  }
}

// Each scarce triangle is taken, by one that could only move to another scarce one.
spec fn are_used_up(board: Board, paired: Map<Triangle, Shade>, scarce: SpecSet<Triangle>) -> Bool {
  every triangle in scarce.keys() {
    triangle.pointing == :down
      and paired.has(triangle)
      and is_confined(board, mate(paired, triangle), scarce)
  }
}

// This downward triangle is taken, by one whose other choices have all been asked.
spec fn is_held_fast(
  board: Board,
  paired: Map<Triangle, Shade>,
  triangle: Triangle,
  asked: Set<Triangle>,
) -> Bool {
  holder = mate(paired, triangle)
  triangle.pointing == :down and paired.has(triangle) and every shade: Shade {
    not board.is_open(holder.diamond(shade)) or asked.has(holder.partner(shade))
  }
}
