// Where the grid lies in the plane. A triangle's side is 1 long, and y points down.
import ./grid { Corner, Diamond, Triangle }

pub data Point { x: F64 = 0.0, y: F64 = 0.0 }
pub Point is vector

pub const row_height = F64(3).sqrt() / 2.0

pub fn Point.length(self) -> F64 { @x.hypot(@y) }
pub fn Point.distance_to(self, other: Point) -> F64 { (other - self).length() }
pub fn Point.toward(self, other: Point, share: F64) -> Point { self + (other - self) * share }

pub fn Point.limited_to(self, length: F64) -> Point {
  if @length() > length { self * (length / @length()) } else { self }
}

// The unit step that's so many degrees clockwise from straight up.
pub fn heading(degrees: F64) -> Point {
  Point { x: degrees.to_radians().sin(), y: -degrees.to_radians().cos() }
}

pub fn position(corner: Corner) -> Point {
  Point { x: F64(corner.column) - F64(corner.row) / 2.0, y: F64(corner.row) * row_height }
}

pub fn center(corners: [Corner]) -> Point {
  var total = Point {}
  for corner in corners { total += position(corner) }

  total / F64(corners.size)
}

pub fn middle(diamond: Diamond) -> Point { center(diamond.corners()) }

pub fn triangle_at(point: Point) -> Triangle {
  down = point.y / row_height
  across = point.x + down / 2.0
  Triangle {
    column: across.floor().to_int_clamped(),
    row: down.floor().to_int_clamped(),
    pointing: if across.floor_mod(1.0) < down.floor_mod(1.0) { :up } else { :down },
  }
}
