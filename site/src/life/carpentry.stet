// Putting up rails and ramps, and taking them down.
import shading { Vec2, saturate, vec2 }
import ../rules/spots { Spot }
import ./barn { Barn, only_takes_down, keeps_memories }
import ./layout
import ./ramp { Ramp }

// The mark of a round brush that's dragged from one point to another.
pub data Stroke { from: Vec2, to: Vec2, radius: F32 }

fn Stroke.covers(self, at: Vec2) -> Bool {
  along = saturate((at - @from).dot(@to - @from) / max((@to - @from).length_squared(), 0.0001))
  (at - @from.mix(@to, along)).length() <= @radius
}

// The perches whose positions pass a test, leaving out any where a hen wouldn't fit under the roof.
fn perches_where(is_wanted: fn(Vec2) -> Bool) -> List<Spot> {
  claim result.all(spots.is_perch)

  var found = List<Spot>()
  for tier in 0..spots.tiers {
    for column in 0..spots.columns {
      at = layout.perch_position(column, tier)
      if is_wanted(at) and layout.outside_barn(at) < -2.5 {
        found.push(spots.perch(column, tier) else panic("there's no such perch"))
      }
    }
  }

  found
}

pub fn possible_perches() -> List<Spot> { perches_where(_ => true) }

pub fn fill_with_rails(edit barn: Barn, is_wanted: fn(Vec2) -> Bool) {
  barn.add_perches(perches_where(is_wanted))
}

pub fn lay_rails(edit barn: Barn, stroke: Stroke) {
  claim keeps_memories(old barn, barn) and barn.flock.roost.spot_of == old barn.flock.roost.spot_of

  fill_with_rails(edit barn, at => stroke.covers(at))
}

// The ramp that a drag between two points would make, once it's cut to fit inside the barn.
pub fn fitted_ramp(from: Vec2, to: Vec2) -> Ramp? {
  inside = List.filled_by(401, k => from.mix(to, F32(k) / 400)).filter(at => layout.is_indoors(at))
  Ramp.between(grounded(try inside.first()), grounded(try inside.last()))
}

// Whether some drag makes this very ramp.
pub fn could_be_fitted(ramp: Ramp) -> Bool {
  [ramp.foot, ramp.top].all(end => layout.is_indoors(end) and grounded(end) == end)
    and Ramp.between(ramp.foot, ramp.top) == ramp
}

// An end that's nearly on the floor was surely meant to be.
fn grounded(end: Vec2) -> Vec2 {
  if -5 < end.y < 1 { vec2(end.x, 1) } else { end }
}

// Returns false if the barn already has all the ramps that it can hold.
pub fn add_ramp(edit barn: Barn, ramp: Ramp) -> ignorable Bool {
  claim keeps_memories(old barn, barn) and barn.flock.roost.spot_of == old barn.flock.roost.spot_of
  claim result == (old barn.ramps).any(slot => slot is none)
  spec free = (old barn.ramps).find_where(slot => slot is none)
  claim every number in 0..spots.most_ramps {
    identical(
      barn.ramps[number],
      if number == free { some(ramp) } else { (old barn.ramps)[number] },
    )
  }

  number = barn.ramps.find_where(slot => slot is none) else return false
  barn.add_ramp(number, ramp)
  true
}

pub fn saw_rails(edit barn: Barn, stroke: Stroke) {
  claim keeps_memories(old barn, barn) and only_takes_down(old barn.flock, barn.flock)

  barn.remove_perches(perches_where(at => stroke.covers(at)))
}

// Takes down the nearest ramp, and returns false if there's none within reach.
pub fn remove_ramp_near(edit barn: Barn, at: Vec2, reach: F32) -> Bool {
  claim keeps_memories(old barn, barn) and only_takes_down(old barn.flock, barn.flock)

  distances = barn.ramps.map(slot => slot?.distance_to(at) else reach)
  least = distances.min() else reach
  if least >= reach { return false }
  barn.remove_ramp(distances.find(least) else return false)
  true
}

pub fn clear(edit barn: Barn) {
  claim only_takes_down(old barn.flock, barn.flock)

  barn.remove_perches(possible_perches())
  for number in 0..spots.most_ramps { barn.remove_ramp(number) }
}
