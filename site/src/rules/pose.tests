test "a lamp below turns the relief inside out, unless it's rigid" {
  var pose = Pose {}
  pose.point_lamp(Point { y: 3.0 })
  pose.settle(5.0, false)
  expect pose.lamp == 180.0 and pose.place(Spot { z: 2.0 }).z == -2.0
  pose.settle(5.0, true)
  expect pose.place(Spot { z: 2.0 }).z == 2.0
}

test "face on, a bulge and a hollow make the same picture" (x: i8, y: i8, z: i8) {
  spot = Spot { x: F64(x), y: F64(y), z: F64(z) }
  expect Pose { lift: 1.0, swell: each(-1.0, 1.0) }.place(spot).seen() == spot.seen()
}

test "no amount of rocking tips the relief over" (pushes: List<(i8, i8)>) {
  var pose = Pose {}
  for (x, y) in pushes {
    pose.rock(Point { x: F64(x), y: F64(y) })
    pose.drift(0.02)
    expect pose.tilt.length() <= steepest_tilt
  }
}
