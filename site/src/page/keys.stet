// What the keyboard does on the canvas. It moves an aim, which works the tools as a pointer would.
import shading { Vec2, vec2 }
import extra/gestures
import ../paint/marks { Mark }
import ./tools
import ./viewing
import ./world

const ring_pixels: F32 = 9
const small_steps_in_one: F32 = 10

// In pixels from the middle of the window. It's none while the keyboard isn't being used here.
var aim: Vec2? = none

// Where the drag that's under way began, in the barn's units.
var drag_start: Vec2? = none

pub live is_aiming = @aim is not none

pub fn show_aim() { @aim = @aim else Vec2.zero() }

pub fn hide_aim() {
  @aim = none
  @drag_start = none
}

fn aimed_pixel() -> Vec2 { viewing.lens.window / 2 + (@aim else Vec2.zero()) }

fn aimed_point() -> Vec2 { viewing.lens.point_under(aimed_pixel()) }

// No tool is used at an aim that the viewer hasn't seen yet.
pub fn press(event: KeyEvent) {
  match event.key {
    "Enter" => if @is_aiming and not event.repeat { tap() }
    " " => if @is_aiming and not event.repeat { begin_or_finish_drag() }
    "Escape" => return hide_aim()
    else => {
      size = viewing.lens.window.to_f64()
      steer(gestures.key(event, size.x, size.y) else return, event.shift)
    }
  }

  show_aim()
}

// A tap in the middle of a drag is part of that drag's change.
fn tap() {
  if @drag_start is none { world.begin_change() }
  tools.tap(aimed_point())
}

fn begin_or_finish_drag() {
  if @drag_start.take() is some(start) { return tools.finish_drag(start, aimed_point()) }
  viewing.hold_still()
  world.begin_change()
  @drag_start = aimed_point()
}

// The view keeps the aim in its middle where it can.
fn steer(motion: gestures.Motion, is_small_step: Bool) {
  moved =
    vec2(F32(motion.dx), F32(motion.dy)) / (if is_small_step { small_steps_in_one } else { 1 })
  if moved == Vec2.zero() {
    pixel = aimed_pixel().to_f64()
    return viewing.follow(gestures.Motion { ..motion, x: pixel.x, y: pixel.y })
  }

  (from, to) = (aimed_point(), viewing.lens.point_under(aimed_pixel() - moved))
  viewing.look_at(to)
  edge = viewing.lens.window / 2
  @aim = ((to - viewing.lens.center) * viewing.lens.scale()).max(-edge).min(edge)
  if @drag_start is not none { tools.drag(from, aimed_point()) }
}

pub fn preview() -> List<Mark> {
  if not @is_aiming { return [] }
  var drawn: List<Mark> = [
    Mark.ring(aimed_point(), ring_pixels / viewing.lens.scale(), marks.chalk),
  ]
  if tools.preview(aimed_point(), @drag_start) is some(mark) { drawn.push(mark) }
  drawn
}
