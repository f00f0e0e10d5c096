part of pockets

// Every partner is paired with one of the crowd, and that still leaves one of the crowd over.
spec fn Pocket.is_closed(self, board: Board, paired: Map<Triangle, Shade>) -> Bool {
  (every triangle in @crowd { @confines(board, triangle) })
    and (every partner in @partners { paired.has(partner) and @crowd.has(mate(paired, partner)) })
    and @points_one_way()
    and any triangle in @crowd { not paired.has(triangle) }
}

spec fn is_gathered(
  crowd: Set<Triangle>,
  partners: Set<Triangle>,
  left_over: Triangle,
  board: Board,
  paired: Map<Triangle, Shade>,
) -> Bool {
  (every member in crowd {
    board.is_bare(member) and member.pointing == left_over.pointing
  })
    and (every partner in partners { paired.has(partner) and crowd.has(mate(paired, partner)) })
    and every scarce: SpecSet<Triangle> {
      if cannot_grow(board, paired, scarce) {
        every member in crowd { not is_in_demand(paired, scarce, member) }
      }
    }
}

proof fn a_closed_pocket_is_stuck(pocket: Pocket, board: Board, paired: Map<Triangle, Shade>) {
  require is_pairing(board, paired) and pocket.is_closed(board, paired)
  claim pocket.is_stuck(board) and pocket.is_as_told(board)

  pigeonhole(pocket.partners.keys(), partner => mate(paired, partner), pocket.crowd.keys())
}

proof fn joined_pockets_are_closed(
  a: Pocket,
  b: Pocket,
  both: Pocket,
  board: Board,
  paired: Map<Triangle, Shade>,
) {
  require a.is_closed(board, paired) and b.is_closed(board, paired)
  require any partner in b.partners { a.partners.has(partner) }
  require every triangle: Triangle {
    both.crowd.has(triangle) == (a.crowd.has(triangle) or b.crowd.has(triangle))
  }

  require every triangle: Triangle {
    both.partners.has(triangle) == (a.partners.has(triangle) or b.partners.has(triangle))
  }

  claim both.is_closed(board, paired)

  prove any triangle in a.crowd { b.crowd.has(triangle) }
  prove every triangle in a.crowd { both.confines(board, triangle) }
  prove every triangle in b.crowd { both.confines(board, triangle) }
}
