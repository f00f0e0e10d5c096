// Pairs off as many of a board's bare triangles as it can, paying no attention to clues.
import ./board { Board }
import ./grid { Diamond, Shade, Triangle }

part proofs/pairing

// Gives the shade of each triangle that found a partner. The order of the upward triangles in
// `order` decides which of the largest pairings this is.
pub fn largest(board: Board, order: [Triangle]) -> Map<Triangle, Shade> {
  claim is_pairing(board, result)
  claim if every triangle in board.outline { order.has(triangle) or not board.is_bare(triangle) } {
    any scarce: SpecSet<Triangle> { cannot_grow(board, result, scarce) }
  }

  var paired = Map<Triangle, Shade>()

  // These are the downward triangles that a failed search has asked. No later search can free one.
  spec var scarce = SpecSet<Triangle>()
  for at, triangle in order {
    invariant is_pairing(board, paired) and are_used_up(board, paired, scarce)
    invariant every tried in order[..at] {
      tried.pointing == :down or paired.has(tried) or is_confined(board, tried, scarce)
    }

    if triangle.pointing == :up and not paired.has(triangle) {
      var asked = Set<Triangle>()
      has_found = find_partner(board, triangle, edit paired, edit asked, proof_only(scarce))
      prove are_used_up(board, paired, scarce)
      spec wider = scarce.union(SpecSet.of(asked.keys()))
      prove every other in asked { wider.has(other) }
      prove if not has_found { are_used_up(board, paired, wider) }
      spec scarce = if has_found { scarce } else { wider }
    }
  }

  prove if every triangle in board.outline { order.has(triangle) or not board.is_bare(triangle) } {
    cannot_grow(board, paired, scarce)
  } by {
    prove every diamond: Diamond {
      if board.is_open(diamond) {
        is_in_demand(paired, scarce, diamond.upward())
          or is_in_demand(paired, scarce, diamond.downward())
      }
    } by {
      prove diamond.upward().diamond(diamond.shade) == diamond
    }
  }

  paired
}

// A neighbor that's taken can still be had, if its present partner can find another.
fn find_partner(
  board: Board,
  triangle: Triangle,
  edit paired: Map<Triangle, Shade>,
  edit asked: Set<Triangle>,
  scarce: ProofOnly<SpecSet<Triangle>>,
) -> Bool {
  proved require triangle.pointing == :up and is_pairing(board, paired)
  proved require not paired.has(triangle) or asked.has(mate(paired, triangle))
  proved require are_used_up(board, paired, scarce)
  claim every other in old asked { asked.has(other) }

  // If it finds none, then all that it asked are held by triangles with nowhere else to go.
  claim if not result { identical(paired, old paired) }
  claim if not result {
    every shade: Shade {
      not board.is_open(triangle.diamond(shade)) or asked.has(triangle.partner(shade))
    }
  }

  claim if not result {
    every other in asked {
      (old asked).has(other) or is_held_fast(board, paired, other, asked)
    }
  }

  // If it finds one, only its former partner is left dangling, for the caller to take.
  claim if result {
    paired.has(triangle) and not (old asked).has(mate(paired, triangle))
  }

  claim if result {
    every other, _ in paired {
      is_paired(board, paired, other)
        or ((old paired).has(triangle) and other == mate(old paired, triangle))
    }
  }

  claim every other, _ in old paired { paired.has(other) }
  claim every other: Triangle {
    if other.pointing == :up
        and other != triangle
        and (not (old paired).has(other) or (old asked).has(mate(old paired, other))) {
      paired.get(other) == (old paired).get(other)
    }
  }

  claim every other in old asked {
    other.pointing == :up or paired.get(other) == (old paired).get(other)
  }

  // A search that strays among the scarce triangles fails, so they keep their partners.
  claim if is_confined(board, triangle, scarce) { not result }
  claim every other in scarce.keys() { paired.get(other) == (old paired).get(other) }

  for at, shade in Shade.all {
    invariant identical(paired, old paired)
    invariant every other in old asked { asked.has(other) }
    invariant every tried in Shade.all[..at] {
      not board.is_open(triangle.diamond(tried)) or asked.has(triangle.partner(tried))
    }

    invariant every other in asked {
      (old asked).has(other) or is_held_fast(board, paired, other, asked)
    }

    spec before = asked
    neighbor = triangle.partner(shade)
    if not board.is_open(triangle.diamond(shade)) or not asked.add(neighbor) { continue }
    rival = paired.get(neighbor).map(taken => neighbor.partner(taken))
    if rival is some(other) and not find_partner(board, other, edit paired, edit asked, scarce) {
      prove is_held_fast(board, paired, neighbor, asked)
      prove every held in before {
        (old asked).has(held) or is_held_fast(board, paired, held, asked)
      }

      continue
    }

    paired[triangle] = shade
    paired[neighbor] = shade
    return true
  }

  false
}

// Each triangle in the map makes an open pairing with a neighbor, which has chosen it too.
pub spec fn is_pairing(board: Board, paired: Map<Triangle, Shade>) -> Bool {
  every triangle, _ in paired { is_paired(board, paired, triangle) }
}

spec fn is_paired(board: Board, paired: Map<Triangle, Shade>, triangle: Triangle) -> Bool {
  shade = paired.get(triangle) else return false
  board.is_open(triangle.diamond(shade)) and paired.get(triangle.partner(shade)) == shade
}

pub spec fn mate(paired: Map<Triangle, Shade>, triangle: Triangle) -> Triangle {
  triangle.partner(paired.get(triangle) else :light)
}

// König's reason why no pairing is larger: one triangle of each pair is in demand, and every open
// pairing needs one of those.
pub spec fn cannot_grow(
  board: Board,
  paired: Map<Triangle, Shade>,
  scarce: SpecSet<Triangle>,
) -> Bool {
  every triangle: Triangle {
    every shade: Shade {
      if board.is_open(triangle.diamond(shade)) {
        is_in_demand(paired, scarce, triangle)
          or is_in_demand(paired, scarce, triangle.partner(shade))
      }
    }
  }
}

pub spec fn is_in_demand(
  paired: Map<Triangle, Shade>,
  scarce: SpecSet<Triangle>,
  triangle: Triangle,
) -> Bool {
  paired.has(triangle)
    and if triangle.pointing == :down {
      scarce.has(triangle)
    } else {
      not scarce.has(mate(paired, triangle))
    }
}
