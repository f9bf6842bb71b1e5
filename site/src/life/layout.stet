// Where things are in the picture. One unit is a hen's width. The origin is in the middle of the
// barn, where the back wall meets the floor, and y runs down.
import shading { Vec2, abs, random, vec2 }
import ../rules/spots { Spot }

pub const tier_height: F32 = 1.4
pub const lowest_tier_y: F32 = -5
pub const wall_x: F32 = 107
pub const row_depth: F32 = 0.42
pub const floor_depth: F32 = row_depth * F32(spots.floor_rows)

const middle_column: F32 = F32(spots.columns - 1) / 2

// The roof is a gambrel. It's steep from the eaves to the knee, and shallow from there to the
// ridge.
pub const eaves: Vec2 = vec2(wall_x, -56)
pub const knee: Vec2 = vec2(76, -95)
pub const ridge: Vec2 = vec2(0, -114)

// How far a point is beyond the walls and the roof. It's negative inside them.
pub fn outside_barn(at: Vec2) -> F32 {
  right_half = vec2(abs(at.x), at.y)
  steep = (right_half - eaves).dot((knee - eaves).normalize_or_zero().perpendicular())
  shallow = (right_half - knee).dot((ridge - knee).normalize_or_zero().perpendicular())
  max(right_half.x - wall_x, max(steep, shallow))
}

// Whether a point is on the floor or under the roof, and this far from the walls. Unless that's
// given, there's room for a hen's head.
pub fn is_indoors(at: Vec2, clearance: F32 = 2.5) -> Bool {
  if at.y < 0 { return outside_barn(at) < -clearance }
  at.y < floor_depth and abs(at.x) < (wall_x - clearance) * scale_at(at.y)
}

pub const window_center: Vec2 = vec2(0, -82)
pub const window_radius: F32 = 9.5

// How far a point is from the round window and the arched doorway. It's negative inside them.
pub fn outside_openings(at: Vec2) -> F32 {
  doorway = vec2(at.x, min(at.y + 9, 0)).length() - 11
  min(doorway, (at - window_center).length() - window_radius)
}

// The floor comes toward the viewer, so things on it look larger the lower they are.
pub fn scale_at(y: F32) -> F32 { 1 + max(y, 0) * 0.0095 }

pub fn perch_position(column: Int, tier: Int) -> Vec2 {
  vec2(F32(column) - middle_column, lowest_tier_y - F32(tier) * tier_height)
}

// Each spot is a little out of line, so that a crowd doesn't stand in ranks.
pub fn floor_position(column: Int, row: Int) -> Vec2 {
  seed = row * spots.columns + column
  y = (F32(row) + 0.6 + random(seed) * 0.8) * row_depth
  vec2((F32(column) - middle_column + random(-seed - 1) * 0.8 - 0.4) * scale_at(y), y)
}

// The nearest column and tier to a point, which may be past the last ones.
pub fn column_at(at: Vec2) -> Int { nearest(at.x / scale_at(at.y) + middle_column) }

pub fn tier_at(at: Vec2) -> Int { nearest((lowest_tier_y - at.y) / tier_height) }

pub fn row_at(at: Vec2) -> Int { nearest(at.y / row_depth - 1) }

// The nearest spot on the floor to any point.
pub fn floor_near(at: Vec2) -> Spot {
  column = column_at(at).clamp(0, spots.columns - 1)
  row = row_at(at).clamp(0, spots.floor_rows - 1)
  spots.first_on_floor + row * spots.columns + column
}

fn nearest(amount: F32) -> Int { amount.round().to_int_clamped(-100_000, 100_000) }

test "every spot on the floor is found again from its position" {
  row = each(0..spots.floor_rows)
  for column in 0..spots.columns {
    expect floor_near(floor_position(column, row)) == spots.on_floor(column, row)
  }
}

expect outside_barn(vec2(0, -110)) < 0 and outside_barn(vec2(-100, -90)) > 0
