// How a hen gets from one spot to the next. The rules move her at once, and her body follows along
// a curve, which the GPU can work out for any moment without being told again.
import shading { Vec2, mix, saturate, sqrt, vec2 }

pub type Gait = walk | flutter | tumble | lunge | peck

// The curve bends toward `via`. Times are in seconds, on the barn's clock.
pub data Motion { gait: Gait, from: Vec2, via: Vec2, to: Vec2, start: F32, seconds: F32 }

pub fn Motion.standing(at: Vec2) -> Motion { Motion.walk(at, at, -1, 0.5) }

pub fn Motion.walk(from: Vec2, to: Vec2, start: F32, seconds: F32) -> Motion {
  Motion { gait: :walk, from, via: from.mix(to, 0.5), to, start, seconds }
}

pub fn Motion.flutter(from: Vec2, to: Vec2, start: F32) -> Motion {
  distance = (to - from).length()

  // On a long drop she turns late, which keeps her inside the walls.
  via = vec2(
    mix(from.x, to.x, if distance > 20 { 0.1 } else { 0.5 }),
    min(from.y, to.y) - 0.8 - distance * 0.1,
  )
  Motion { gait: :flutter, from, via, to, start, seconds: 0.15 + sqrt(distance) * 0.26 }
}

// Knocked off a perch, she's thrown clear before she drops.
pub fn Motion.tumble(from: Vec2, to: Vec2, start: F32) -> Motion {
  via = vec2(from.x + (to.x - from.x) * 0.7, from.y - 1.5)
  Motion { gait: :tumble, from, via, to, start, seconds: 0.2 + sqrt((to - from).length()) * 0.24 }
}

// Out to a rival, and back to where she was.
pub fn Motion.lunge(from: Vec2, rival: Vec2, start: F32) -> Motion {
  Motion { gait: :lunge, from, via: from.mix(rival, 1.8), to: from, start, seconds: 0.7 }
}

pub fn Motion.peck(at: Vec2, start: F32) -> Motion {
  Motion { gait: :peck, from: at, via: at, to: at, start, seconds: 0.75 }
}

pub fn Motion.end(self) -> F32 { @start + @seconds }

pub fn Motion.has_wings_out(self) -> Bool { @gait is :flutter | :tumble | :lunge }

pub fn Motion.is_in_the_air(self, time: F32) -> Bool { @has_wings_out() and @start < time < @end() }

// From 0 before it starts to 1 once it's over.
pub fn Motion.progress(self, time: F32) -> F32 { saturate((time - @start) / @seconds) }

pub fn Motion.point(self, progress: F32) -> Vec2 {
  @from.mix(@via, progress).mix(@via.mix(@to, progress), progress)
}

pub fn Motion.position(self, time: F32) -> Vec2 { @point(@progress(time)) }

test "a flutter waits for its start, rises, and ends on its spot" {
  motion = Motion.flutter(vec2(0, -10), vec2(4, -10), 5)
  expect motion.position(2) == vec2(0, -10) and motion.position(9) == vec2(4, -10)
  expect motion.point(0.5).y < -10.5
}
