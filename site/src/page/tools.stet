// The viewer's tools, and what each does to the barn.
import shading { Vec2 }
import widgets/toasts
import ../life/carpentry { Stroke }
import ../life/layout
import ../life/ramp { shortest }
import ../paint/marks { Mark }
import ./viewing
import ./watching
import ./world

pub table Tool | title: Str | hint: Str {
  look         | "Look"     | "Tap a hen to meet her. Scroll or pinch to come closer, and drag the sun to hurry the night."
  rails        | "Rails"    | "Drag across the wall to put up rails. Come closer to draw them one at a time."
  ramp         | "Ramp"     | "Drag from the floor, or from a rail or another ramp, up to where the hens should go."
  saw          | "Saw"      | "Drag to cut rails away, or tap a ramp to take it down."
  grain        | "Grain"    | "Tap to scatter a handful. Drop it from high up, and hens will dive after it."
}

const brush_pixels: F32 = 15

pub var chosen = Tool.look

pub fn choose(tool: Tool) { @chosen = tool }

// The brush is the same size on the screen at any zoom, but always wide enough for one rail.
fn brush_radius() -> F32 { max(brush_pixels / viewing.lens.scale(), 0.72) }

pub fn drag(from: Vec2, to: Vec2) {
  stroke = Stroke { from, to, radius: brush_radius() }
  match @chosen {
    :rails => world.lay_rails(stroke)
    :saw => world.saw_rails(stroke)
    :look | :ramp | :grain => {}
  }
}

pub fn finish_drag(start: Vec2, end: Vec2) {
  match @chosen {
    :ramp => build_ramp(start, end)
    :grain => scatter_grain(end)
    :look | :rails | :saw => {}
  }
}

pub fn tap(at: Vec2) {
  match @chosen {
    :rails => drag(at, at)
    :saw => if not world.remove_ramp(at, brush_radius()) { drag(at, at) }
    :grain => scatter_grain(at)
    :look => watching.pick(at)
    :ramp => {}
  }
}

fn build_ramp(start: Vec2, end: Vec2) {
  ramp = carpentry.fitted_ramp(start, end) else {
    if (end - start).length() < shortest { return toasts.show("That's too short for a ramp.") }
    return toasts.show("A ramp has to rise inside the barn.")
  }

  if not world.add_ramp(ramp) {
    toasts.show("There's no timber left. Saw down a ramp first.")
  }
}

fn scatter_grain(from: Vec2) {
  if not layout.is_indoors(from) { return toasts.show("Scatter the grain inside the barn.") }
  if not world.scatter_grain(from) { toasts.show("Let them finish what's on the floor first.") }
}

// What shows under the pointer: the brush's outline, or the ramp that letting go would build.
pub fn preview(at: Vec2, drag_start: Vec2?) -> Mark? {
  match @chosen {
    :rails | :saw => Mark.ring(at, brush_radius(), marks.chalk)
    :ramp => {
      ramp = try carpentry.fitted_ramp(try drag_start, at)
      Mark.line(ramp.foot, ramp.top, marks.chalk)
    }
    :look | :grain => none
  }
}
