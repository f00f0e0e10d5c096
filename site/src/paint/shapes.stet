// The polygons that stand for parts of the grid.
import ../rules/grid { Diamond, Triangle }
import ../rules/plane { Point, position }

pub fn of_triangle(triangle: Triangle) -> List<Point> { triangle.corners().map(position) }
pub fn of_diamond(diamond: Diamond) -> List<Point> { diamond.corners().map(position) }

pub fn of_seam(diamond: Diamond) -> List<Point> {
  [position(diamond.seam().from), position(diamond.seam().to)]
}

// The same polygon at another size, about its own center.
pub fn scaled(polygon: [Point], factor: F64) -> List<Point> {
  var center = Point {}
  for point in polygon { center += point / F64(polygon.size) }

  polygon.map(point => center.toward(point, factor))
}

pub fn distance_to_border(polygon: [Point], point: Point) -> F64 {
  var least = point.distance_to(polygon[0])
  for at, from in polygon {
    to = polygon[(at + 1) % polygon.size]
    (side, offset) = (to - from, point - from)
    share = (side.x * offset.x + side.y * offset.y) / (side.x * side.x + side.y * side.y)
    least = min(least, point.distance_to(from.toward(to, share.clamp(0.0, 1.0))))
  }

  least
}

// The top left and bottom right of the box that holds the points.
pub fn bounds(points: [Point]) -> (Point, Point) {
  var low = points[0], high = points[0]
  for point in points {
    low = Point { x: min(low.x, point.x), y: min(low.y, point.y) }
    high = Point { x: max(high.x, point.x), y: max(high.y, point.y) }
  }

  (low, high)
}
