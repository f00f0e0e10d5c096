// Paints a relief in front of a round wall, with the lamp on the wall's edge.
import browser
import ./brush { Brush }
import ./colors { Material, chalk, ink, slate }
import ./layout { Layout }
import ./lighting { lamplight }
import ./numbers
import ../rules/grid { Corner }
import ../rules/plane { Point }
import ../rules/pose { Pose }
import ../rules/relief { Face, Relief, Spot }

const thickness = 0.9

// This many pixels are kept round the wall, for the lamp's glow.
const lamp_room = 26.0

pub data Sculpture { relief: Relief, material: Material, orbit: F64 }

pub fn Sculpture.new(take relief: Relief, material: Material) -> Sculpture {
  Sculpture { orbit: relief.radius() * 1.08 + 0.2, relief, material }
}

// The relief starts at the size of the flat picture, and changes to suit the wall as it rises.
pub fn Sculpture.layout(self, flat: Layout, pose: Pose) -> Layout {
  room = max(min(flat.canvas_size.x, flat.canvas_size.y) / 2.0 - lamp_room, 1.0)
  scale = flat.scale + (room / @orbit - flat.scale) * pose.risen()
  Layout { ..flat, mask_center: Point {}, scale }
}

pub fn Sculpture.paint(self, brush: Brush, pose: Pose) {
  lamp = lighting.lamp_spot(pose, @orbit)
  brush.pen.global_alpha = pose.risen()
  @paint_wall(brush, pose)
  @paint_shadow(brush, pose)
  paint_lamp(brush, plane.heading(pose.lamp) * @orbit)
  brush.pen.global_alpha = 1.0
  for (from, to) in @relief.border { @paint_side(brush, pose, lamp, from, to) }
  for face in @relief.faces { @paint_face(brush, pose, lamp, face) }
}

// The numbers ride on their corners, and stay the same however the relief is drawn.
pub fn Sculpture.paint_depths(self, brush: Brush, pose: Pose, depths: Map<Corner, Int>) {
  for corner, value in depths {
    numbers.paint_ringed(brush, value, pose.place(@relief.spots[corner]).seen(), chalk)
  }
}

fn Sculpture.paint_wall(self, brush: Brush, pose: Pose) {
  glow = brush.glow(plane.heading(pose.lamp) * @orbit, @orbit * 2.0)
  glow.add_color_stop(0, slate.toward(@material.light, 0.3).css())
  glow.add_color_stop(0.4, slate.toward(@material.middle, 0.08).css())
  glow.add_color_stop(1, slate.toward(ink, 0.45).css())
  brush.pen.fill_style = glow
  brush.fill_circle(Point {}, @orbit)
}

fn Sculpture.paint_shadow(self, brush: Brush, pose: Pose) {
  // A canvas measures its shadows in the screen's own pixels.
  unit = @orbit * brush.layout.scale * window.device_pixel_ratio
  offset = plane.heading(pose.lamp) * (-0.07 * unit)
  pen = brush.pen
  pen.save()
  pen.shadow_color = "rgb(0 0 0 / 0.6)"
  pen.shadow_blur = 0.06 * unit
  pen.shadow_offset_x = offset.x
  pen.shadow_offset_y = offset.y
  brush.fill(@relief.faces.map(face => outline_of(face, pose)), ink)
  pen.restore()
}

fn Sculpture.paint_side(self, brush: Brush, pose: Pose, lamp: Spot, from: Spot, to: Spot) {
  normal = Spot { x: to.y - from.y, y: from.x - to.x }.tilted(pose.tilt)
  if normal.z <= 0.0 { return }
  ends = [(from, 0.0), (to, 0.0), (to, thickness), (from, thickness)]
  shape = ends.map(((spot, behind)) => pose.place(spot, behind).seen())
  color = lighting.color_at(from, normal * 0.5, lamp, @material, gloom: 0.55)
  brush.fill([shape], color)
  brush.stroke([shape], color, 0.01)
}

// A face darkens toward the corner that's drawn deepest, as the inside of a nook does.
fn Sculpture.paint_face(self, brush: Brush, pose: Pose, lamp: Spot, face: Face) {
  shape = outline_of(face, pose)
  normal = face.normal().tilted(pose.tilt * pose.swell)
  (start, end) = (brush.layout.pixel(shape[0]), brush.layout.pixel(shape[2]))
  wash = brush.pen.create_linear_gradient(start.x, start.y, end.x, end.y)
  for (stop, spot, sunk) in [
    (0.0, face.corners[0], -pose.swell),
    (1.0, face.corners[2], pose.swell),
  ] {
    lit = lighting.color_at(spot, normal, lamp, @material, gloom: 0.36 * max(sunk, -0.3))
    wash.add_color_stop(stop, @material.color(face.shade).toward(lit, pose.risen()).css())
  }

  brush.trace([shape])
  brush.pen.fill_style = wash
  brush.pen.fill()
  brush.stroke([shape], @material.dark, 0.012, opacity: 0.45)
}

fn outline_of(face: Face, pose: Pose) -> List<Point> {
  face.corners.map(spot => pose.place(spot).seen())
}

fn paint_lamp(brush: Brush, center: Point) {
  radius = lamp_room / brush.layout.scale
  glow = brush.glow(center, radius)
  glow.add_color_stop(0.3, lamplight.css(0.55))
  glow.add_color_stop(1, lamplight.css(0.0))
  brush.pen.fill_style = glow
  brush.fill_circle(center, radius)
  brush.disc(center, radius * 0.42, lamplight)
}
