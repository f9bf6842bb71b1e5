// The viewer's tools, and what each does to the barn.
import shading { Vec2 }
import widgets/toasts
import ../life/carpentry { Stroke }
import ../paint/marks { Mark }
import ./viewing
import ./world

pub table Tool | title: Str | hint: Str {
  look         | "Look"     | "Drag to move about, and scroll or pinch to come closer. You can drag the sun, too."
  rails        | "Rails"    | "Drag across the wall to put up rails. Come closer to draw them one at a time."
  ramp         | "Ramp"     | "Drag from the floor, or from a rail or another ramp, up to where the hens should go."
  saw          | "Saw"      | "Drag to cut rails away, or tap a ramp to take it down."
}

const brush_pixels: F32 = 15

pub var chosen = Tool.look

pub fn choose(tool: Tool) { @chosen = tool }

// The brush is the same size on the screen at any zoom, but always wide enough for one rail.
fn brush_radius() -> F32 { max(brush_pixels / viewing.lens.scale(), 0.72) }

pub fn drag(from: Vec2, to: Vec2) {
  stroke = Stroke { from, to, radius: brush_radius() }
  match @chosen {
    :rails => world.lay_rails(stroke)
    :saw => world.saw_rails(stroke)
    :look | :ramp => {}
  }
}

pub fn finish_drag(start: Vec2, end: Vec2) {
  if @chosen != :ramp { return }
  ramp =
    carpentry.fitted_ramp(start, end) else return toasts.show("A ramp has to rise inside the barn.")
  if not world.add_ramp(ramp) {
    toasts.show("There's no timber left. Saw down a ramp first.")
  }
}

pub fn tap(at: Vec2) {
  if @chosen == :saw and world.remove_ramp(at, brush_radius()) { return }
  drag(at, at)
}

// What shows under the pointer: the brush's outline, or the ramp that letting go would build.
pub fn preview(at: Vec2, drag_start: Vec2?) -> Mark? {
  match @chosen {
    :rails | :saw => Mark.ring(at, brush_radius(), marks.chalk)
    :ramp => {
      ramp = try carpentry.fitted_ramp(try drag_start, at)
      Mark.line(ramp.foot, ramp.top, marks.chalk)
    }
    :look => none
  }
}
