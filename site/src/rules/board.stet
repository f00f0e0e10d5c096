// What a player has drawn inside an outline.
import ./grid { Corner, Diamond, Shade, Triangle }

pub type Board {
  pub readonly outline: Set<Triangle>,
  // Both halves of a laid diamond have its shade.
  pub readonly shades: Map<Triangle, Shade> = Map(),
  // These are the pairings that a pencil mark forbids.
  pub readonly marks: Set<Diamond> = Set(),
}
  claim every triangle in @outline { triangle.is_drawable() }
  claim every triangle, _ in @shades { @outline.has(triangle) }
  claim every triangle, shade in @shades { @shades.get(triangle.partner(shade)) == shade }
  claim every mark in @marks { @shades.get(mark.upward()) != mark.shade }
  claim every mark in @marks {
    @outline.has(mark.upward()) and @outline.has(mark.downward())
  }

pub fn Board.new(take outline: Set<Triangle>) -> Board {
  proved require every triangle in outline { triangle.is_drawable() }

  Board { outline }
}

pub fn Board.has(self, diamond: Diamond) -> Bool { @shades.get(diamond.upward()) == diamond.shade }

pub fn Board.fits(self, diamond: Diamond) -> Bool {
  @outline.has(diamond.upward()) and @outline.has(diamond.downward())
}

// Whether the diamond's seam is inside the outline or on its border.
pub fn Board.touches(self, diamond: Diamond) -> Bool {
  @outline.has(diamond.upward()) or @outline.has(diamond.downward())
}

pub fn Board.is_bare(self, triangle: Triangle) -> Bool {
  not @shades.has(triangle) and @outline.has(triangle)
}

// Whether the diamond could be laid without disturbing anything.
pub fn Board.is_open(self, diamond: Diamond) -> Bool {
  @has_room_for(diamond) and not @marks.has(diamond)
}

pub fn Board.is_blank(self) -> Bool { @shades.is_empty() and @marks.is_empty() }

pub fn Board.is_full(self) -> Bool { @outline.all(triangle => @shades.has(triangle)) }

pub fn Board.diamond_on(self, triangle: Triangle) -> Diamond? {
  triangle.diamond(try @shades.get(triangle))
}

pub fn Board.diamonds(self) -> List<Diamond> {
  claim every diamond: Diamond { result.has(diamond) == @has(diamond) }

  @outline.filter_map(triangle => if triangle.pointing == :up {
    @diamond_on(triangle)
  } else {
    none
  })
}

pub fn Board.open_diamonds(self) -> List<Diamond> {
  upward = @outline.keys().filter(triangle => triangle.pointing == :up)
  upward.flat_map(triangle => triangle.diamonds()).filter(diamond => @is_open(diamond))
}

// The pairings whose seams go round the mask and round its holes. The rim is just the outer part.
pub fn Board.border(self) -> List<Diamond> { border_of(@outline) }

pub fn border_of(region: Set<Triangle>) -> List<Diamond> {
  diamonds = region.keys().flat_map(triangle => triangle.diamonds())
  diamonds.filter(diamond => not (region.has(diamond.upward()) and region.has(diamond.downward())))
}

// Whether both of the diamond's triangles are bare.
pub fn Board.has_room_for(self, diamond: Diamond) -> Bool {
  @is_bare(diamond.upward()) and @is_bare(diamond.downward())
}

// A mark is hidden while a diamond covers either of its triangles.
pub fn Board.shows_mark(self, diamond: Diamond) -> Bool {
  @marks.has(diamond) and @has_room_for(diamond)
}

pub fn Board.corners(self) -> List<Corner> {
  Set.of(@outline.keys().flat_map(triangle => triangle.corners())).into_list()
}

// Does nothing unless the pairing is open.
pub fn Board.lay(edit self, diamond: Diamond) {
  claim every other: Diamond {
    @has(other) == (old @has(other) or (other == diamond and old @is_open(diamond)))
  }

  claim identical(@marks, old @marks) and identical(@outline, old @outline)

  if not @is_open(diamond) { return }
  @shades[diamond.upward()] = diamond.shade
  @shades[diamond.downward()] = diamond.shade
}

pub fn Board.lift(edit self, diamond: Diamond) {
  claim every other: Diamond { @has(other) == (old @has(other) and other != diamond) }
  claim identical(@marks, old @marks) and identical(@outline, old @outline)

  if not @has(diamond) { return }
  @shades.swap_remove(diamond.upward())
  @shades.swap_remove(diamond.downward())
}

// Does nothing unless the pairing is open.
pub fn Board.mark(edit self, diamond: Diamond) {
  claim every other: Diamond {
    @marks.has(other) == (old @marks.has(other) or (other == diamond and old @is_open(diamond)))
  }

  claim identical(@shades, old @shades) and identical(@outline, old @outline)

  if @is_open(diamond) { @marks.add(diamond) }
}

pub fn Board.unmark(edit self, diamond: Diamond) { @marks.swap_remove(diamond) }

// Whether a player could get to `later` without lifting a diamond or overruling a pencil mark.
pub spec fn Board.can_become(self, later: Board) -> Bool {
  identical(later.outline, @outline) and every diamond: Diamond {
    (not @has(diamond) or later.has(diamond)) and not (@marks.has(diamond) and later.has(diamond))
  }
}

pub proof fn only_open_pairings_get_laid(board: Board, later: Board, diamond: Diamond) {
  require board.can_become(later) and later.has(diamond)
  claim board.has(diamond) or board.is_open(diamond)

  prove every triangle, shade in board.shades { later.shades.get(triangle) == shade } by {
    prove board.has(triangle.diamond(shade)) and later.has(triangle.diamond(shade))
  }
}

pub proof fn counts_grow_into_open_pairings(diamonds: [Diamond], board: Board, later: Board) {
  require board.can_become(later)

  spec laid = diamonds.count(diamond => board.has(diamond))
  spec room = diamonds.count(diamond => board.is_open(diamond))
  spec total = diamonds.count(diamond => later.has(diamond))
  claim laid <= total <= laid + room
  claim if total == laid {
    every diamond in diamonds { not (board.is_open(diamond) and later.has(diamond)) }
  }

  claim if total == laid + room {
    every diamond in diamonds { not board.is_open(diamond) or later.has(diamond) }
  }

  if diamonds.last() is some(last) {
    counts_grow_into_open_pairings(diamonds[..diamonds.size - 1], board, later)
    if later.has(last) { only_open_pairings_get_laid(board, later, last) }
  }
}

pub proof fn diamonds_never_overlap(board: Board, a: Diamond, b: Diamond, triangle: Triangle) {
  claim if board.has(a) and board.has(b) and a.covers(triangle) and b.covers(triangle) { a == b }
}

pub proof fn diamonds_stay_inside_and_off_marks(board: Board, diamond: Diamond) {
  require board.has(diamond)
  claim board.outline.has(diamond.upward()) and board.outline.has(diamond.downward())
  claim not board.marks.has(diamond)
}

pub proof fn a_full_board_has_no_gap(board: Board, triangle: Triangle) {
  require board.is_full() and board.outline.has(triangle)
  claim any shade: Shade { board.has(triangle.diamond(shade)) }
}
