// Which pieces of timber a hen can hop between. A piece is one perch or one whole ramp, and a hop
// is measured between the nearest points of the lines that hens stand on.
import shading { Vec2, saturate, vec2 }
import ../rules/spots { Spot }
import ./layout
import ./ramp { Ramp }

// These five are the limits on a hop, in widths. Only the first says which timber is joined. The
// rest are measured between the points where hens stand, so they have to be longer than it is.

// Between the lines of two pieces: three widths, and a little for rounding.
const widest_gap: F32 = 3.001

// Across the widest gap, between a ramp's step and the middle of a perch, or another step. It adds
// the half width of rail beyond that middle, and allows for the spaces between steps.
pub const longest_at_a_step: F32 = 3.6

// Along a way to the far perches. Across the widest gap, two perches are four widths apart, and a
// hen may go one more to slip past another who has just landed.
pub const longest_slip: F32 = 5.1

// How near a ramp has to be for a hen to try for it, from the floor or from a perch that it passes.
pub const boarding_distance: F32 = 4

// No hen gets onto a ramp from farther across the floor. It leaves a stride or two to spare.
pub const longest_boarding = boarding_distance + 2

// No hop between two perches crosses more columns or tiers than these.
pub const most_columns = 4
pub const most_tiers = 2

// A hen can get onto this many of the lowest rails from the floor.
pub const low_tiers = 3
pub const low_perches = spots.lowest_perches(low_tiers)

// A perch has its spot's number, and the ramps come after the perches. The sums on those numbers
// are written out here, for speed, since each stroke of a drag asks about every perch.
pub const piece_count = spots.first_step + spots.most_ramps

pub type Piece = Int where 0 <= it < piece_count

// It's none for the floor.
pub fn piece_at(spot: Spot) -> Piece? {
  if spots.is_floor(spot) { return none }
  if spots.is_perch(spot) {
    spot
  } else {
    spots.first_step + (spot - spots.first_step) / spots.most_steps
  }
}

// All that's built.
pub data Timber { is_built: List<Bool>, ramps: List<Ramp?> }
  where is_built.size == spots.count and ramps.size == spots.most_ramps

pub fn Timber.has(self, piece: Piece) -> Bool {
  if piece < spots.first_step {
    @is_built[piece]
  } else {
    @ramps[piece - spots.first_step] is not none
  }
}

// Whether a hen can get onto it straight from the floor.
pub fn Timber.is_entrance(self, piece: Piece) -> Bool {
  if piece < spots.first_step {
    return @is_built[piece] and piece / spots.columns < low_tiers
  }

  @ramps[piece - spots.first_step] is some(ramp) and ramp.is_grounded()
}

// A step along a rail is a hop too, across no gap at all.
pub fn Timber.is_hop(self, one: Piece, other: Piece) -> Bool {
  claim never panics

  (first, last) = (min(one, other), max(one, other))
  if not @has(first) or not @has(last) { return false }
  if last < spots.first_step {
    return are_perches_near(
      last % spots.columns - first % spots.columns,
      last / spots.columns - first / spots.columns,
    )
  }

  are_lines_near(@ramps, first, last)
}

// For perches that are so many columns and tiers apart. The sum is in tenths of a width.
pub fn are_perches_near(across: Int, up: Int) -> Bool {
  (gap, rise) = (max(across.abs() - 1, 0) * 10, up * 14)
  gap * gap + rise * rise <= 30 * 30
}

data Line { from: Vec2, to: Vec2 }

fn line_of(ramps: [Ramp?], piece: Piece) -> Line {
  if piece >= spots.first_step {
    ramp = ramps[piece - spots.first_step] else panic("there's no such ramp")
    return Line { from: ramp.foot, to: ramp.top }
  }

  middle = layout.perch_position(piece % spots.columns, piece / spots.columns)
  Line { from: middle - vec2(0.5, 0), to: middle + vec2(0.5, 0) }
}

// Two lines that don't cross are nearest at an end of one of them.
fn are_lines_near(ramps: [Ramp?], first: Piece, last: Piece) -> Bool {
  if first < spots.first_step
      and ramps[last - spots.first_step] is some(ramp)
      and is_far_aside(ramp, first) {
    return false
  }

  (one, other) = (line_of(ramps, first), line_of(ramps, last))
  other.is_near(one.from)
    or other.is_near(one.to)
    or one.is_near(other.from)
    or one.is_near(other.to)
    or (other.parts(one) and one.parts(other))
}

// A quick way to rule out most perches.
fn is_far_aside(ramp: Ramp, perch: Piece) -> Bool {
  at = layout.perch_position(perch % spots.columns, perch / spots.columns)
  (run, rise) = (ramp.top.x - ramp.foot.x, ramp.top.y - ramp.foot.y)
  aside = (at.x - ramp.foot.x) * rise - (at.y - ramp.foot.y) * run
  aside * aside > (widest_gap + 1) * (widest_gap + 1) * (run * run + rise * rise)
}

fn Line.is_near(self, at: Vec2) -> Bool {
  along = saturate((at - @from).dot(@to - @from) / (@to - @from).length_squared())
  (at - @from.mix(@to, along)).length_squared() <= widest_gap * widest_gap
}

// Whether the other's ends are on opposite sides of this line, and too far from it for rounding to
// have put them there.
fn Line.parts(self, other: Line) -> Bool {
  normal = (@to - @from).normalize_or_zero().perpendicular()
  (one_side, other_side) = ((other.from - @from).dot(normal), (other.to - @from).dot(normal))
  min(one_side, other_side) < -0.0005 and max(one_side, other_side) > 0.0005
}
