import ./depth
import ./masks { Mask }

test "every mask can be filled, and every route to a corner gives it the same depth" {
  var rng = random.new(each(1, 2, 3))
  mask = Mask.all[each(0..Mask.all.size)]
  picture = invent(mask.blank_board(), edit rng)
  expect picture.is_full()

  depths = depth.of_picture(picture)
  for diamond in picture.outline.keys().flat_map(triangle => triangle.diamonds()) {
    seam = diamond.seam()
    expect depths[seam.to] - depths[seam.from] == (if picture.has(diamond) { -2 } else { 1 })
  }
}

test "different seeds give different pictures" {
  var first = random.new(1), second = random.new(2)
  blank = Mask.owl.blank_board()
  expect invent(blank, edit first) != invent(blank, edit second)
}
