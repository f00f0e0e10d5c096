// How a relief is held and lit, and how that changes as time passes.
import ./plane { Point }
import ./relief { Spot, steepest_tilt }

const seconds_to_lift = 1.6
const lamp_degrees_a_second = 26.0

pub data Pose {
  // This goes from 0, for the flat picture, to 1.
  lift: F64 = 0.0,
  // This is 1 while the relief is drawn as it really is, and -1 while it's drawn inside out.
  swell: F64 = 1.0,
  tilt: Point = Point {},
  // In degrees clockwise from the top. From here, it lights the faces in their flat shades.
  lamp: F64 = 300.0,
  seconds: F64 = 0.0,
}

pub fn Pose.is_lit_from_below(self) -> Bool { 90.0 < @lamp < 270.0 }

// The lift, eased at both ends.
pub fn Pose.risen(self) -> F64 { @lift * @lift * (3.0 - 2.0 * @lift) }

pub fn Pose.rock(edit self, push: Point) { @tilt = (@tilt + push).limited_to(steepest_tilt) }

pub fn Pose.point_lamp(edit self, toward: Point) {
  @lamp = toward.x.atan2(-toward.y).to_degrees().floor_mod(360.0)
}

// A bulge that's lit from below is shaded just like a hollow that's lit from above, and eyes expect
// light from above. Unless the relief `is_rigid`, it's drawn to move as the eye expects.
pub fn Pose.settle(edit self, seconds: F64, is_rigid: Bool) {
  @lift = min(@lift + seconds / seconds_to_lift, 1.0)
  goal = if @is_lit_from_below() and not is_rigid { -1.0 } else { 1.0 }
  gap = (@swell - goal) * (-5.0 * seconds).exp()
  @swell = if gap.abs() < 0.002 { goal } else { goal + gap }
}

// Sways the relief, and carries the lamp round it.
pub fn Pose.drift(edit self, seconds: F64) {
  @seconds += seconds
  @lamp = (@lamp + lamp_degrees_a_second * seconds * @lift).floor_mod(360.0)
  sway = Point { x: 0.27 * (@seconds * 1.1).sin(), y: 0.15 * (@seconds * 0.7).sin() }
  @tilt = @tilt.toward(sway, 1.0 - (-3.0 * seconds).exp())
}

// Where a spot of the relief is drawn, or a place that's `behind` it.
pub fn Pose.place(self, spot: Spot, behind: F64 = 0.0) -> Spot {
  Spot { ..spot, z: (spot.z * @swell - behind) * @risen() }.tilted(@tilt)
}
