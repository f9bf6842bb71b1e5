// Where the viewer is looking.
import shading { Vec2, smoothstep, vec2 }
import extra/gestures
import ./lens { Lens }

// The page opens among the hens, and then draws back to show how many there are.
const opening_center = vec2(38, -9)
const opening_zoom: F32 = 3.6
const opening_seconds: F32 = 11

pub var lens = Lens { center: opening_center, zoom: opening_zoom }

// How long the opening shot has run. It's none once it's over, or the viewer has taken a hand.
var opening: F32? = 0

pub fn advance(seconds: F32, window: Vec2) {
  @lens.window = window
  if @opening is some(elapsed) {
    nearness = smoothstep(opening_seconds, 3, elapsed)
    @lens.zoom = opening_zoom.pow(nearness)
    @lens.center = opening_center
    @opening = if nearness > 0 { elapsed + seconds } else { none }
  }

  @lens.look_at(@lens.center)
}

pub fn hold_still() { @opening = none }

pub fn follow(motion: gestures.Motion) {
  hold_still()
  @lens.follow(
    vec2(F32(motion.x), F32(motion.y)),
    vec2(F32(motion.dx), F32(motion.dy)),
    F32(motion.scale),
  )
}

pub fn zoom_by(factor: F32) {
  hold_still()
  @lens.follow(@lens.window / 2, Vec2.zero(), factor)
}
