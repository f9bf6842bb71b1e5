// A straight plank with evenly spaced steps, each of which holds one hen.
import json { Json }
import shading { Vec2, saturate }
import ../rules/spots
import ./layout

pub const step_length: F32 = 0.8
pub const shortest: F32 = 5

pub type StepCount = Int where 2 <= it <= spots.most_steps

// Step 0 is at the foot.
pub data Ramp { foot: Vec2, top: Vec2, steps: StepCount } where stays_indoors(foot, top, steps)

Ramp is Json

// The floor widens toward the viewer, so a line can leave the barn between two points inside it.
// A step may come as near to the wall as a hen's width.
fn stays_indoors(foot: Vec2, top: Vec2, steps: StepCount) -> Bool {
  every step in 0..steps {
    layout.is_indoors(foot.mix(top, F32(step) / F32(steps - 1)), clearance: 1)
  }
}

// A ramp between two points, whichever is the lower. It's none if it would be too short to stand
// on, too long to build, or would either lie on the floor or leave the barn.
pub fn Ramp.between(one: Vec2, other: Vec2) -> Ramp? {
  (foot, top) = if one.y >= other.y { (one, other) } else { (other, one) }
  length = (top - foot).length()
  if length < shortest or top.y > -2 { return none }
  steps = try StepCount.of((length / step_length).to_int_clamped(0, 10_000) + 1)
  if stays_indoors(foot, top, steps) { Ramp { foot, top, steps } } else { none }
}

pub fn Ramp.position(self, step: Int) -> Vec2 { @foot.mix(@top, F32(step) / F32(@steps - 1)) }

// Where it passes a height, or the end that's nearer to that. A level ramp has no rise to divide
// by.
pub fn Ramp.x_at(self, y: F32) -> F32 {
  @foot.mix(@top, saturate((@foot.y - y) / max(@foot.y - @top.y, 0.0001))).x
}

pub fn Ramp.step_near(self, at: Vec2) -> Int {
  along = (at - @foot).dot(@top - @foot) / (@top - @foot).length_squared()
  (along * F32(@steps - 1)).round().to_int_clamped(0, @steps - 1)
}

pub fn Ramp.distance_to(self, at: Vec2) -> F32 { (@position(@step_near(at)) - at).length() }

// Whether hens can walk onto it from the floor.
pub fn Ramp.is_grounded(self) -> Bool { @foot.y >= 0 }
