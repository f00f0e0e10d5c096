// Finds the places where upward and downward triangles can no longer pair off.
import ./board { Board }
import ./grid { Shade, Triangle }
import ./pairing { cannot_grow, is_in_demand, is_pairing, mate }

part proofs/pockets

// The triangles of the `crowd` all point one way, and outnumber the `partners` that are left to
// them. A pocket needn't be walled off, since a neighbor that points the wrong way is no help.
pub data Pocket { crowd: Set<Triangle>, partners: Set<Triangle> }

// Gives every pocket, with the smallest first. Each triangle that's left over by a largest pairing
// lies in one.
pub fn find(board: Board) -> List<Pocket> {
  claim every pocket in result { pocket.is_stuck(board) and pocket.is_as_told(board) }
  claim leaves_nothing_stuck(result, board)

  bare = board.outline.keys().filter(triangle => board.is_bare(triangle))
  paired = pairing.largest(board, bare)
  var pockets = List<Pocket>()
  for triangle in bare {
    invariant every pocket in pockets { pocket.is_closed(board, paired) }

    if not paired.has(triangle) {
      found = pocket_around(triangle, board, paired)
      merge(edit pockets, found, proof_only(board), proof_only(paired))
    }
  }

  sorted = pockets.sorted_by(pocket => pocket.crowd.size)
  prove every pocket in sorted { pocket.is_closed(board, paired) }
  prove every triangle in bare { paired.has(triangle) or is_crowded(sorted, triangle) }
  prove every pocket in sorted { pocket.is_stuck(board) and pocket.is_as_told(board) } by {
    a_closed_pocket_is_stuck(pocket, board, paired)
  }

  prove pairs_off_the_rest(paired, sorted, board)
  sorted
}

pub fn Pocket.is_stuck(self, board: Board) -> Bool {
  @crowd.size > @partners.size and @crowd.all(triangle => @confines(board, triangle))
}

fn Pocket.confines(self, board: Board, triangle: Triangle) -> Bool {
  board.is_bare(triangle) and Shade.all.all(shade => {
    not board.is_open(triangle.diamond(shade)) or @partners.has(triangle.partner(shade))
  })
}

// A hint says which way the crowd points, and how many partners it can reach.
pub spec fn Pocket.is_as_told(self, board: Board) -> Bool {
  @points_one_way() and every partner in @partners {
    any shade: Shade {
      board.is_open(partner.diamond(shade)) and @crowd.has(partner.partner(shade))
    }
  }
}

spec fn Pocket.points_one_way(self) -> Bool {
  every a in @crowd {
    every b in @crowd { a.pointing == b.pointing }
  }
}

// All the bare triangles outside these pockets' crowds can be paired at once, with no help from the
// pockets' partners.
pub spec fn leaves_nothing_stuck(pockets: [Pocket], board: Board) -> Bool {
  any paired: Map<Triangle, Shade> { pairs_off_the_rest(paired, pockets, board) }
}

spec fn pairs_off_the_rest(paired: Map<Triangle, Shade>, pockets: [Pocket], board: Board) -> Bool {
  is_pairing(board, paired) and every triangle in board.outline {
    if board.is_bare(triangle) and not is_crowded(pockets, triangle) {
      paired.has(triangle) and not is_partner(pockets, mate(paired, triangle))
    }
  }
}

spec fn is_crowded(pockets: [Pocket], triangle: Triangle) -> Bool {
  any pocket in pockets { pocket.crowd.has(triangle) }
}

spec fn is_partner(pockets: [Pocket], triangle: Triangle) -> Bool {
  any pocket in pockets { pocket.partners.has(triangle) }
}

// A hint never cries wolf. However the player goes on from a board that has a pocket, it can't be
// filled unless a diamond is lifted or a pencil mark is overruled.
pub proof fn a_pocket_is_a_dead_end(pocket: Pocket, board: Board, later: Board) {
  require pocket.is_stuck(board) and identical(later.outline, board.outline)
  require every triangle, shade in board.shades { later.shades.get(triangle) == shade }
  require every mark in board.marks { not later.has(mark) }
  claim not later.is_full()

  if later.is_full() {
    pigeonhole(
      pocket.crowd.keys(),
      triangle => mate(later.shades, triangle),
      pocket.partners.keys(),
    )
  }
}

// No pocket is missed. Take any pocket at all: the part of it that's shown is short of at least as
// many partners as the whole is.
pub proof fn every_pocket_is_shown(pocket: Pocket, board: Board, shown: [Pocket]) {
  require pocket.is_stuck(board) and leaves_nothing_stuck(shown, board)
  claim pocket.crowd.keys().count(triangle => is_crowded(shown, triangle))
      - pocket.partners.keys().count(triangle => is_partner(shown, triangle))
    >= pocket.crowd.size - pocket.partners.size

  spec hidden = pocket.crowd.keys().filter(triangle => not is_crowded(shown, triangle))
  spec spare = pocket.partners.keys().filter(triangle => not is_partner(shown, triangle))
  prove hidden.all_distinct(triangle => triangle)
  prove every paired: Map<Triangle, Shade> {
    if pairs_off_the_rest(paired, shown, board) { hidden.size <= spare.size }
  } by {
    prove every triangle in hidden {
      paired.has(triangle)
        and pocket.partners.has(mate(paired, triangle))
        and not is_partner(shown, mate(paired, triangle))
    }

    prove every triangle in hidden { spare.has(mate(paired, triangle)) }
    prove every triangle in hidden { mate(paired, mate(paired, triangle)) == triangle }
    pigeonhole(hidden, triangle => mate(paired, triangle), spare)
  }
}

// Gathers the neighbors that a left-over triangle wants, the rivals that hold them, and so on.
fn pocket_around(left_over: Triangle, board: Board, paired: Map<Triangle, Shade>) -> Pocket {
  proved require is_pairing(board, paired)
    and board.is_bare(left_over)
    and not paired.has(left_over)
  proved require any scarce: SpecSet<Triangle> { cannot_grow(board, paired, scarce) }
  claim result.crowd.has(left_over) and result.is_closed(board, paired)

  var crowd = Set.of([left_over]), partners = Set<Triangle>(), waiting: List<Triangle> = [left_over]
  while waiting.pop() is some(triangle) {
    invariant crowd.has(left_over) and every next in waiting { crowd.has(next) }
    invariant is_gathered(crowd, partners, left_over, board, paired)
    invariant every member in crowd {
      waiting.has(member) or Pocket { crowd, partners }.confines(board, member)
    }

    for at, shade in Shade.all {
      invariant crowd.has(left_over)
        and crowd.has(triangle)
        and every next in waiting { crowd.has(next) }
      invariant is_gathered(crowd, partners, left_over, board, paired)
      invariant every member in crowd {
        member == triangle
          or waiting.has(member)
          or Pocket { crowd, partners }.confines(board, member)
      }

      invariant every tried in Shade.all[..at] {
        not board.is_open(triangle.diamond(tried)) or partners.has(triangle.partner(tried))
      }

      neighbor = triangle.partner(shade)
      if not board.is_open(triangle.diamond(shade)) or not partners.add(neighbor) { continue }

      // If this neighbor were free, the pairing could have been larger.
      prove paired.has(neighbor)
      rival = neighbor.partner(paired[neighbor])
      crowd.add(rival)
      waiting.push(rival)
    }
  }

  Pocket { crowd, partners }
}

// Crowds that compete for a partner make one pocket.
fn merge(
  edit pockets: List<Pocket>,
  take pocket: Pocket,
  board: ProofOnly<Board>,
  paired: ProofOnly<Map<Triangle, Shade>>,
) {
  proved require pocket.is_closed(board, paired)
    and every other in pockets { other.is_closed(board, paired) }
  claim every other in pockets { other.is_closed(board, paired) }
  claim every triangle: Triangle {
    if (old pocket).crowd.has(triangle) or is_crowded(old pockets, triangle) {
      is_crowded(pockets, triangle)
    }
  }

  while pockets.find_where(other => other.partners.has_any(pocket.partners)) is some(at) {
    invariant pocket.is_closed(board, paired)
      and every other in pockets { other.is_closed(board, paired) }
    invariant every triangle: Triangle {
      if (old pocket).crowd.has(triangle) or is_crowded(old pockets, triangle) {
        pocket.crowd.has(triangle) or is_crowded(pockets, triangle)
      }
    }

    spec before = pocket
    joined = pockets.remove(at)
    pocket.crowd.add_all(joined.crowd)
    pocket.partners.add_all(joined.partners)
    proof joined_pockets_are_closed(before, joined, pocket, board, paired)
  }

  pockets.push(pocket)
}
