// What the mouse and fingers do on the canvas.
import shading { Vec2, vec2 }
import extra/gestures
import ../life/dusk
import ./sun
import ./viewing

const sun_grip: F32 = 11

var pointers = gestures.Pointers.new()
var is_holding_sun = false

fn point_of(event: PointerEvent) -> Vec2 {
  viewing.lens.point_under(vec2(F32(event.x), F32(event.y)))
}

pub fn press(event: PointerEvent) {
  @pointers.press(event)
  viewing.hold_still()
  @is_holding_sun = (point_of(event) - dusk.sun_position(sun.dusk)).length() < sun_grip
}

pub fn move(event: PointerEvent) {
  motion = @pointers.move(event) else return
  if @is_holding_sun {
    sun.move_to(dusk.with_sun_at(point_of(event).y))
  } else {
    viewing.follow(motion)
  }
}

pub fn lift(event: PointerEvent) { @pointers.lift(event) }

pub fn cancel(event: PointerEvent) { @pointers.cancel(event) }
