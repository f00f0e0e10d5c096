// The solid that a finished picture stands for.
import ./board { Board }
import ./depth
import ./grid { Corner, Shade }
import ./plane { Point }

// A place in space, from the middle of the mask. z points at the viewer.
pub data Spot { x: F64 = 0.0, y: F64 = 0.0, z: F64 = 0.0 }
pub Spot is vector

// The first corner is the nearest, and the third is the deepest.
pub data Face { shade: Shade, corners: List<Spot> }

pub data Relief { spots: Map<Corner, Spot>, faces: List<Face>, border: List<(Spot, Spot)> }

// With a step of depth this long, every diamond becomes a true square.
const depth_step = F64(0.5).sqrt()

// Up to this tilt no face turns away, so none can hide another, and they need no sorting.
pub const steepest_tilt = 0.52

pub fn Relief.new(picture: Board, center: Point) -> Relief {
  depths = depth.of_picture(picture)
  mean = F64(depths.values().sum()) / F64(depths.size)
  spots = Map.of_pairs(depths.map((corner, steps) => {
    point = plane.position(corner) - center
    (corner, Spot { x: point.x, y: point.y, z: (mean - F64(steps)) * depth_step })
  }))

  faces = picture.diamonds().map(diamond => {
    Face { shade: diamond.shade, corners: diamond.corners().map(corner => spots[corner]) }
  })

  // Each edge of the border runs with the mask on its right.
  border = picture.border().map(diamond => {
    (from, to) = (spots[diamond.seam().from], spots[diamond.seam().to])
    if picture.outline.has(diamond.upward()) { (from, to) } else { (to, from) }
  })

  Relief { spots, faces, border }
}

pub fn Relief.radius(self) -> F64 {
  var radius = 0.0
  for _, spot in @spots { radius = max(radius, spot.seen().length()) }

  radius
}

pub fn Face.normal(self) -> Spot {
  (a, b) = (@corners[1] - @corners[0], @corners[3] - @corners[0])
  Spot { x: a.y * b.z - a.z * b.y, y: a.z * b.x - a.x * b.z, z: a.x * b.y - a.y * b.x }.unit()
}

pub fn Spot.dot(self, other: Spot) -> F64 { @x * other.x + @y * other.y + @z * other.z }
pub fn Spot.length(self) -> F64 { @dot(self).sqrt() }
pub fn Spot.unit(self) -> Spot { self / @length() }

// There's no perspective, since that would give away which way the relief really goes.
pub fn Spot.seen(self) -> Point { Point { x: @x, y: @y } }

// Turns space so that a unit arrow which pointed at the viewer is seen as `tilt`.
pub fn Spot.tilted(self, tilt: Point) -> Spot {
  cosine = (1.0 - tilt.x * tilt.x - tilt.y * tilt.y).sqrt()
  along = @x * tilt.x + @y * tilt.y
  point = @seen() + tilt * (@z - along / (1.0 + cosine))
  Spot { x: point.x, y: point.y, z: @z * cosine - along }
}
