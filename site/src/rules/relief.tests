import ./masks { Mask }
import ./pictures
import ./samples { corner_at, cube }

test "every face of a relief is a square" {
  picture = pictures.portrait(Mask.all[each(0..Mask.all.size)].blank_board())
  for face in Relief(picture, Point {}).faces {
    for at in 0..4 {
      ahead = face.corners[(at + 1) % 4] - face.corners[at]
      behind = face.corners[(at + 3) % 4] - face.corners[at]
      expect ahead.dot(behind).abs() < 1e-9 and (ahead.dot(ahead) - 1.5).abs() < 1e-9
    }
  }
}

test "a cube juts out at the viewer, with its light face on top" {
  relief = Relief(cube(), Point {})
  expect relief.spots.all((_, spot) => spot.z <= relief.spots[corner_at(1, 1)].z)
  expect relief.faces.all(face => (face.normal().y < -0.5) == (face.shade == :light))
}

test "the steepest tilt neither stretches a face nor turns it away" (degrees: i16) {
  tilt = plane.heading(F64(degrees)) * steepest_tilt
  for face in Relief(cube(), Point {}).faces {
    normal = face.normal().tilted(tilt)
    expect normal.z > 0.0 and (normal.length() - 1.0).abs() < 1e-9
  }
}
