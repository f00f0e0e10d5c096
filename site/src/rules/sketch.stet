// Outlines are drawn as text, with an A for each upward triangle and a V for each downward one.
import ./grid { Triangle }

// Which way a triangle points follows from its place, so a letter that disagrees is a typing slip.
pub fn outline_of(sketch: Str) -> Set<Triangle> {
  claim every triangle in result { triangle.is_drawable() }

  var outline = Set<Triangle>()
  for row, line in sketch.lines() {
    for place, letter in line.bytes {
      if letter is ' ' | '.' { continue }
      triangle = triangle_at(place, row)
      if (letter == 'A') != (triangle.pointing == :up) { panic("a triangle is upside down") }
      outline.add(triangle)
    }
  }

  outline
}

fn triangle_at(place: Int, row: Int) -> Triangle {
  halves = place + row
  Triangle { column: halves / 2, row, pointing: if halves % 2 == 0 { :up } else { :down } }
}
