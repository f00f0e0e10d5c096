import ./grid { Pointing }

test "a point near any corner of a triangle is in it" (column: i8, row: i8, pointing: Pointing) {
  triangle = Triangle { column, row, pointing }
  for corner in triangle.corners() {
    expect triangle_at(center(triangle.corners()).toward(position(corner), 0.95)) == triangle
  }
}

test "an upward triangle has one corner above its center" (column: i8, row: i8) {
  corners = Triangle { column, row, pointing: :up }.corners()
  expect corners.count(corner => position(corner).y < center(corners).y) == 1
}
