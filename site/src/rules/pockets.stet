// Finds the places where upward and downward triangles can no longer pair off.
import ./board { Board }
import ./grid { Shade, Triangle }
import ./pairing

// The triangles of the `crowd` all point one way, and outnumber the `partners` that are left to
// them. A pocket needn't be walled off, since a neighbor that points the wrong way is no help.
pub data Pocket { crowd: Set<Triangle>, partners: Set<Triangle> }

// Gives every pocket, with the smallest first.
pub fn find(board: Board) -> List<Pocket> {
  claim every pocket in result { pocket.is_stuck(board) }

  search(board).filter(pocket => pocket.is_stuck(board))
}

pub fn Pocket.is_stuck(self, board: Board) -> Bool {
  @crowd.size > @partners.size and @crowd.all(triangle => @confines(board, triangle))
}

fn Pocket.confines(self, board: Board, triangle: Triangle) -> Bool {
  board.is_bare(triangle) and Shade.all.all(shade => {
    not board.is_open(triangle.diamond(shade)) or @partners.has(triangle.partner(shade))
  })
}

// A hint never cries wolf. However the player goes on from a board that has a pocket, it can't be
// filled unless a diamond is lifted or a pencil mark is overruled.
pub proof fn a_pocket_is_a_dead_end(pocket: Pocket, board: Board, later: Board) {
  require pocket.is_stuck(board) and identical(later.outline, board.outline)
  require every triangle, shade in board.shades { later.shades.get(triangle) == shade }
  require every mark in board.marks { not later.has(mark) }
  claim not later.is_full()

  if later.is_full() {
    pigeonhole(pocket.crowd.keys(), triangle => mate(later, triangle), pocket.partners.keys())
  }
}

spec fn mate(board: Board, triangle: Triangle) -> Triangle {
  triangle.partner(board.shades.get(triangle) else :light)
}

// Each triangle that's left over by a largest pairing lies in a pocket.
fn search(board: Board) -> List<Pocket> {
  bare = board.outline.keys().filter(triangle => board.is_bare(triangle))
  paired = pairing.largest(board, bare)
  var pockets = List<Pocket>()
  for triangle in bare {
    if not paired.has(triangle) { merge(edit pockets, pocket_around(triangle, board, paired)) }
  }

  pockets.sorted_by(pocket => pocket.crowd.size)
}

// Gathers the neighbors that a left-over triangle wants, the rivals that hold them, and so on.
fn pocket_around(left_over: Triangle, board: Board, paired: Map<Triangle, Shade>) -> Pocket {
  var crowd = Set.of([left_over]), partners = Set<Triangle>(), waiting: List<Triangle> = [left_over]
  while waiting.pop() is some(triangle) {
    for shade in Shade.all {
      neighbor = triangle.partner(shade)
      if not board.is_open(triangle.diamond(shade)) or not partners.add(neighbor) { continue }
      rival = neighbor.partner(paired[neighbor])
      crowd.add(rival)
      waiting.push(rival)
    }
  }

  Pocket { crowd, partners }
}

// Crowds that compete for a partner make one pocket.
fn merge(edit pockets: List<Pocket>, take pocket: Pocket) {
  while pockets.find_where(other => other.partners.has_any(pocket.partners)) is some(at) {
    joined = pockets.remove(at)
    pocket.crowd.add_all(joined.crowd)
    pocket.partners.add_all(joined.partners)
  }

  pockets.push(pocket)
}
