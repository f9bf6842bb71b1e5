// Distances to simple shapes, which are negative inside them.
import shading { Vec2, saturate, mix }

pub fn ellipse(at: Vec2, center: Vec2, radii: Vec2) -> F32 {
  (((at - center) / radii).length() - 1) * min(radii.x, radii.y)
}

pub fn disc(at: Vec2, center: Vec2, radius: F32) -> F32 { (at - center).length() - radius }

// A stroke with round ends, whose radius changes evenly along it.
pub fn taper(at: Vec2, from: Vec2, to: Vec2, from_radius: F32, to_radius: F32) -> F32 {
  along = saturate((at - from).dot(to - from) / max((to - from).length_squared(), 0.0001))
  (at - from.mix(to, along)).length() - mix(from_radius, to_radius, along)
}

pub fn stroke(at: Vec2, from: Vec2, to: Vec2, radius: F32) -> F32 {
  taper(at, from, to, radius, radius)
}

// Joins two shapes, and fills in the crease between them.
pub fn melt(one: F32, other: F32, softness: F32) -> F32 {
  overlap = max(softness - (one - other).abs(), 0) / softness
  min(one, other) - overlap * overlap * softness / 4
}

// How much of a pixel of this size a shape covers, when its edge is this far away.
pub fn coverage(distance: F32, pixel: F32) -> F32 { saturate(0.5 - distance / pixel) }
