// The triangular grid. Its rows are level, and its columns slant like a "/". Where a row crosses a
// column there's a cell of two triangles, which is named after its top left corner, A.
//
//        A-------B
//       / \ down/
//      /   \   /
//     / up  \ /
//    D-------C
//
// Steps between triangles wrap at the ends of Int, so that in proofs every one has three neighbors.
import json { Json }

pub data Corner { column: Int, row: Int }

pub type Pointing = up | down
pub data Triangle { column: Int, row: Int, pointing: Pointing }

// A shade is just a name for a direction, so no diamond can be given the wrong one. A light diamond
// leans right, a middle one leans left, and a dark one stands on its tip.
pub type Shade = light | middle | dark
pub Shade is Json

// A pairing of two neighboring triangles. It's named after the cell of the upward one.
pub data Diamond { column: Int, row: Int, shade: Shade }
pub Diamond is Json

// A side of a triangle. It always runs clockwise round the upward triangle that it borders.
pub data Edge { from: Corner, to: Corner }

pub fn Corner.moved(self, columns: Int, rows: Int) -> Corner {
  Corner { column: @column + columns, row: @row + rows }
}

// The diamond of that shade whose seam starts at this corner.
pub fn Corner.seam_leaving(self, shade: Shade) -> Diamond {
  match shade {
    :light => Diamond { column: @column, row: @row, shade }
    :dark => Diamond { column: @column - 1, row: @row - 1, shade }
    :middle => Diamond { column: @column, row: @row - 1, shade }
  }
}

// The diamond of that shade whose seam ends at this corner.
pub fn Corner.seam_arriving(self, shade: Shade) -> Diamond {
  match shade {
    :light => Diamond { column: @column - 1, row: @row - 1, shade }
    :dark => Diamond { column: @column, row: @row - 1, shade }
    :middle => Diamond { column: @column, row: @row, shade }
  }
}

// Outlines are drawn as text, so they lie far from the ends of Int.
pub spec fn Triangle.is_drawable(self) -> Bool {
  0 <= @column <= Size.largest() and 0 <= @row <= Size.largest()
}

pub fn Triangle.corners(self) -> List<Corner> {
  cell = Corner { column: @column, row: @row }
  match @pointing {
    :up => [cell, cell.moved(1, 1), cell.moved(0, 1)]
    :down => [cell, cell.moved(1, 0), cell.moved(1, 1)]
  }
}

// The diamond of that shade which this triangle would be half of.
pub fn Triangle.diamond(self, shade: Shade) -> Diamond {
  claim result.shade == shade and result.covers(self)

  match (@pointing, shade) {
    (:down, :middle) => Diamond { column: @column +% 1, row: @row, shade }
    (:down, :dark) => Diamond { column: @column, row: @row -% 1, shade }
    else => Diamond { column: @column, row: @row, shade }
  }
}

pub fn Triangle.diamonds(self) -> List<Diamond> {
  [@diamond(:light), @diamond(:middle), @diamond(:dark)]
}

// The neighbor with which this triangle makes a diamond of that shade.
pub fn Triangle.partner(self, shade: Shade) -> Triangle {
  claim result.pointing != @pointing and result.diamond(shade) == @diamond(shade)

  match @pointing {
    :up => @diamond(shade).downward()
    :down => @diamond(shade).upward()
  }
}

pub fn Diamond.upward(self) -> Triangle { Triangle { column: @column, row: @row, pointing: :up } }

pub fn Diamond.downward(self) -> Triangle {
  match @shade {
    :light => Triangle { column: @column, row: @row, pointing: :down }
    :middle => Triangle { column: @column -% 1, row: @row, pointing: :down }
    :dark => Triangle { column: @column, row: @row +% 1, pointing: :down }
  }
}

pub fn Diamond.covers(self, triangle: Triangle) -> Bool {
  triangle == @upward() or triangle == @downward()
}

// The edge between a diamond's two triangles. Every edge is the seam of just one diamond.
pub fn Diamond.seam(self) -> Edge {
  cell = Corner { column: @column, row: @row }
  match @shade {
    :light => Edge { from: cell, to: cell.moved(1, 1) }
    :dark => Edge { from: cell.moved(1, 1), to: cell.moved(0, 1) }
    :middle => Edge { from: cell.moved(0, 1), to: cell }
  }
}

// The four corners go clockwise, starting at the end of the seam.
pub fn Diamond.corners(self) -> List<Corner> {
  start = @seam().to
  match @shade {
    :light => [start, start.moved(-1, 0), start.moved(-1, -1), start.moved(0, -1)]
    :dark => [start, start.moved(0, -1), start.moved(1, 0), start.moved(1, 1)]
    :middle => [start, start.moved(1, 1), start.moved(0, 1), start.moved(-1, 0)]
  }
}

pub proof fn direction_fixes_shade(a: Diamond, b: Diamond) {
  claim (direction(a) == direction(b)) == (a.shade == b.shade)
}

spec fn direction(diamond: Diamond) -> (Int, Int) {
  (up, down) = (diamond.upward(), diamond.downward())
  (down.column -% up.column, down.row -% up.row)
}
