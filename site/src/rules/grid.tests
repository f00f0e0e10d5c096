test "a diamond is two triangles that meet along its seam" (column: i8, row: i8, shade: Shade) {
  diamond = Diamond { column, row, shade }
  upward = Set.of(diamond.upward().corners())
  downward = Set.of(diamond.downward().corners())
  expect upward.intersection(downward) == Set.of([diamond.seam().from, diamond.seam().to])
  expect upward.union(downward) == Set.of(diamond.corners())
  expect diamond.seam().from.seam_leaving(shade) == diamond
  expect diamond.seam().to.seam_arriving(shade) == diamond
}

test "a triangle has a different partner for each shade" (column: i8, row: i8, pointing: Pointing) {
  triangle = Triangle { column, row, pointing }
  expect Set.of(Shade.all.map(shade => triangle.partner(shade))).size == 3
  expect Shade.all.all(shade => triangle.partner(shade).partner(shade) == triangle)
}
