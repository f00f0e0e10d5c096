// Where the lamp is, and what color it gives to a surface.
import ./colors { Color, Material, ink, rgb }
import ../rules/plane
import ../rules/pose { Pose }
import ../rules/relief { Spot }

pub const lamplight = rgb(0xfff4d6)

// The light comes from further off than the lamp is drawn, so that like faces get like shades.
pub fn lamp_spot(pose: Pose, orbit: F64) -> Spot {
  point = plane.heading(pose.lamp) * orbit
  Spot { x: point.x, y: point.y, z: orbit * 0.85 } * 3.0
}

// The ramp runs through the flat picture's three shades. A face that's turned from the lamp still
// gets some light from the room.
pub fn color_at(
  spot: Spot,
  normal: Spot,
  lamp: Spot,
  material: Material,
  gloom: F64 = 0.0,
) -> Color {
  ramp = [ink, material.dark, material.middle, material.light, rgb(0xffffff)]
  level = (1.38 - gloom + 2.0 * normal.dot((lamp - spot).unit())).clamp(0.0, 3.99)
  below = level.floor().to_int_clamped(0, 3)
  ramp[below].toward(ramp[below + 1], level - F64(below))
}
