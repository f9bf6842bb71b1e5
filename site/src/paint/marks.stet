// Rings and lines that are drawn over the barn for the viewer's sake. They're as thick at any zoom.
import shading { Quad, Rgb, Rgba, Vec2, abs, black, rgb }
import ./shapes { coverage, stroke }

pub const chalk = rgb(1, 0.9, 0.7)

// The outline of a stroke, which is a ring if it has no length and a line if it has no radius.
pub data Mark { from: Vec2, to: Vec2, radius: F32, color: Rgb }

pub fn Mark.ring(center: Vec2, radius: F32, color: Rgb) -> Mark {
  Mark { from: center, to: center, radius, color }
}

pub fn Mark.line(from: Vec2, to: Vec2, color: Rgb) -> Mark { Mark { from, to, radius: 0, color } }

pub fn Mark.quad(self, pixel: F32) -> Quad { Quad.stroke(@from, @to, @radius + pixel * 4) }

// A dark edge keeps it clear against white hens.
pub fn Mark.color_at(self, at: Vec2, pixel: F32) -> Rgba {
  distance = abs(stroke(at, @from, @to, @radius))
  core = coverage(distance - pixel * 1.3, pixel)
  black.mix(@color, core).with_alpha(max(core, coverage(distance - pixel * 2.6, pixel) * 0.7))
}
