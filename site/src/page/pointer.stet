// What the mouse and fingers do on the canvas.
import shading { Vec2, vec2 }
import extra/gestures
import ../life/dusk
import ../paint/marks { Mark }
import ./keys
import ./sun
import ./tools
import ./viewing
import ./world

// What a press has taken hold of. A tool's points are in the barn's units.
type Grip = nothing | the_view | the_sun | tool(start: Vec2, latest: Vec2)

var pointers = gestures.Pointers.new()
var grip = Grip.nothing
var hovering: Vec2? = none

fn pixel_of(event: PointerEvent) -> Vec2 { vec2(F32(event.x), F32(event.y)) }

// A second finger or another button always moves the view, whichever tool is chosen.
pub fn press(event: PointerEvent) {
  @pointers.press(event)
  keys.hide_aim()
  viewing.hold_still()
  world.begin_change()
  at = viewing.lens.point_under(pixel_of(event))
  @grip = if @pointers.count() > 1 or event.button != 0 {
    :the_view
  } else if dusk.grabs_sun(at, sun.dusk) {
    :the_sun
  } else {
    :tool(at, at)
  }
}

pub fn move(event: PointerEvent) {
  @hovering = pixel_of(event)
  motion = @pointers.move(event) else return
  at = viewing.lens.point_under(pixel_of(event))
  match @grip {
    :the_sun => sun.move_to(dusk.with_sun_at(at.y))
    :tool(start, latest) if tools.chosen != :look => {
      tools.drag(latest, at)
      @grip = :tool(start, at)
    }
    else => viewing.follow(motion)
  }
}

pub fn lift(event: PointerEvent) {
  is_tap = @pointers.lift(event)
  if replace(edit @grip, :nothing) is :tool(start, latest) {
    if is_tap { tools.tap(start) } else { tools.finish_drag(start, latest) }
  }
}

pub fn cancel(event: PointerEvent) {
  @pointers.cancel(event)
  @grip = :nothing
}

pub fn leave() { @hovering = none }

pub fn preview() -> Mark? {
  at = viewing.lens.point_under(try @hovering)
  tools.preview(at, if @grip is :tool(start, _) { start } else { none })
}
