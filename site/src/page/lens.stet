// Which part of the world the window shows.
import shading { Camera2d, Vec2, clamp, vec2 }

// All that there is to see, with a margin below it for the toolbar.
const whole = Camera2d { top_left: vec2(-148, -130), size: vec2(296, 185) }

pub const most_zoom: F32 = 24

// `window` is in CSS pixels. At a zoom of 1, the whole barn just fits.
pub data Lens {
  window: Vec2 = whole.size,
  center: Vec2 = whole.top_left + whole.size / 2,
  zoom: F32 = 1,
}

// How many of the window's pixels there are to a unit of the world.
pub fn Lens.scale(self) -> F32 {
  min(@window.x / whole.size.x, @window.y / whole.size.y) * @zoom
}

pub fn Lens.camera(self) -> Camera2d {
  size = @window / @scale()
  Camera2d { top_left: @center - size / 2, size }
}

pub fn Lens.point_under(self, pixel: Vec2) -> Vec2 { @center + (pixel - @window / 2) / @scale() }

// Zooms by a factor and moves by so many pixels, keeping what was under `pixel` with it.
pub fn Lens.follow(edit self, pixel: Vec2, moved: Vec2, factor: F32) {
  held = @point_under(pixel - moved)
  @zoom = clamp(@zoom * factor, 1, most_zoom)
  @look_at(@center + held - @point_under(pixel))
}

// Centers on a point, or as near to it as keeps the barn in the window.
pub fn Lens.look_at(edit self, point: Vec2) {
  middle = whole.top_left + whole.size / 2
  slack = (whole.size - @camera().size).max(Vec2.zero()) / 2
  @center = point.max(middle - slack).min(middle + slack)
}

test "what's under the pointer stays there as the wheel zooms in" {
  var lens = Lens { window: vec2(1280, 800) }
  before = lens.point_under(vec2(900, 300))
  lens.follow(vec2(900, 300), Vec2.zero(), 5)
  expect (lens.point_under(vec2(900, 300)) - before).length() < 0.001 and lens.zoom == 5
}

test "the barn can't be dragged or zoomed out of sight" {
  var lens = Lens { window: vec2(390, 800) }
  lens.follow(vec2(10, 10), vec2(9000, -9000), 0.01)
  expect lens == Lens { window: vec2(390, 800) }
}
