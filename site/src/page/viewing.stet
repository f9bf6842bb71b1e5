// Where the viewer is looking.
import shading { Vec2, exp, mix, smoothstep, vec2 }
import extra/gestures
import ./lens { Lens }

// The page opens among the hens, and then draws back to show how many there are.
const opening_center = vec2(38, -9)
const opening_zoom: F32 = 3.6
const opening_seconds: F32 = 11

pub var lens = Lens { center: opening_center, zoom: opening_zoom }

// The view moves by itself during the opening shot, and to keep up with a hen who's being watched.
type Movement = opening(elapsed: F32) | tracking(zoom: F32) | still

var movement = Movement.opening(0)

// `watched` is where the watched hen is, if there is one.
pub fn advance(seconds: F32, window: Vec2, watched: Vec2?) {
  @lens.window = window
  match @movement {
    :opening(elapsed) => {
      nearness = smoothstep(opening_seconds, 3, elapsed)
      @lens.zoom = opening_zoom.pow(nearness)
      @lens.center = opening_center
      @movement = if nearness > 0 { :opening(elapsed + seconds) } else { :still }
    }
    :tracking(zoom) if watched is some(at) => {
      easing = 1 - exp(seconds * -2.5)
      @lens.zoom = mix(@lens.zoom, zoom, easing)
      @lens.center = @lens.center.mix(at, easing)
    }
    else => {}
  }

  @lens.look_at(@lens.center)
}

// Goes straight to where it ends, with the whole barn in view.
pub fn skip_opening_shot() {
  @lens = Lens { window: @lens.window }
  hold_still()
}

pub fn start_tracking(zoom: F32) { @movement = :tracking(zoom) }

pub fn hold_still() { @movement = :still }

pub fn look_at(point: Vec2) {
  hold_still()
  @lens.look_at(point)
}

// Zooming keeps up with a watched hen, but moving the view lets her go.
pub fn follow(motion: gestures.Motion) {
  moved = vec2(F32(motion.dx), F32(motion.dy))
  @lens.follow(vec2(F32(motion.x), F32(motion.y)), moved, F32(motion.scale))
  @movement = if @movement is :tracking(_) and moved == Vec2.zero() {
    :tracking(@lens.zoom)
  } else {
    :still
  }
}

pub fn zoom_by(factor: F64) {
  middle = (@lens.window / 2).to_f64()
  follow(gestures.Motion { x: middle.x, y: middle.y, scale: factor })
}
