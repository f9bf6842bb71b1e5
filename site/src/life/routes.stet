// The easiest route from the floor to every perch and step that's within reach.
import shading { Vec2 }
import ../rules/spots { Spot }
import ./barn { Barn }
import ./hops
import ./perch { Perch }
import ./ramp { Ramp }

// Effort is in widths walked along a rail. A hop takes the square of its length, so a hen makes
// short ones where she can. Ramps are far the easiest, and a hen only leaves the rails for one
// where there's no other way.
const step_effort: F32 = 0.2
const leaving_floor_effort: F32 = 15  // For a low perch, as against a ramp.
const leaving_rails_effort: F32 = 5000

// The last move of a route. `from` is none for the floor.
pub data Leg { from: Spot?, to: Spot, effort: F32 }

pub fn Leg.end(self, barn: Barn) -> Vec2 {
  require barn.flock.roost.is_built[@to]

  barn.position(@to)
}

data Search { least_effort: List<F32>, legs: Heap<Leg> = Heap() }

fn is_easier(one: Leg, other: Leg) -> Bool { one.effort < other.effort }

fn Search.offer(edit self, from: Spot?, to: Spot, effort: F32) {
  if effort >= @least_effort[to] { return }
  @least_effort[to] = effort
  @legs.push(Leg { from, to, effort }, is_easier)
}

// A leg for each spot, which comes after the leg that leads to its start.
pub fn all(barn: Barn) -> List<Leg> {
  var search = Search { least_effort: List.filled(spots.first_on_floor, F32.max_value()) }
  var raised = List<(Int, Ramp)>()
  for number, slot in barn.ramps {
    ramp = slot else continue
    if ramp.is_grounded() {
      search.offer(none, spots.on_ramp(number, 0), 0)
    } else if not barn.reach.is_ramp_cut_off(number) {
      raised.push((number, ramp))
    }
  }

  for spot in hops.low_perches {
    if barn.flock.roost.is_built[spot] {
      search.offer(none, spot, leaving_floor_effort + F32(spots.tier_of(spot)) * 3)
    }
  }

  var legs = List<Leg>()
  while search.legs.pop(is_easier) is some(leg) {
    if leg.effort > search.least_effort[leg.to] { continue }
    legs.push(leg)
    match spots.place_of(leg.to) {
      :perch(column, tier) => search.leave_perch(barn, leg, Perch { column, tier })
      :ramp(number, step) => search.leave_step(barn, leg, number, step)
      :floor(_, _) => panic("a route led to the floor")
    }

    search.hop_to_ramps(barn, leg, raised)
  }

  legs
}

// She only makes a long hop from the end of a rail. This is the search's busiest loop, so it keeps
// inside the barn by its bounds, and works out each spot itself.
fn Search.leave_perch(edit self, barn: Barn, leg: Leg, perch: Perch) {
  left = if perch.offset(-1).spot(barn) is none { hops.most_columns } else { 1 }
  right = if perch.offset(1).spot(barn) is none { hops.most_columns } else { 1 }
  for tier in max(perch.tier - hops.most_tiers, 0)..min(
    perch.tier + hops.most_tiers + 1,
    spots.tiers,
  ) {
    for column in max(perch.column - left, 0)..min(perch.column + right + 1, spots.columns) {
      to = tier * spots.columns + column
      if @least_effort[to] <= leg.effort or not barn.flock.roost.is_built[to] { continue }
      (across, up) = (column - perch.column, tier - perch.tier)
      if hops.are_perches_near(across, up) {
        @offer(leg.to, to, leg.effort + F32(across * across + 2 * up * up))
      }
    }
  }
}

fn Search.leave_step(edit self, barn: Barn, leg: Leg, number: Int, step: Int) {
  ramp = barn.ramps[number] else panic("a route led to a ramp that isn't there")
  for next in max(step - 1, 0)..min(step + 2, ramp.steps) {
    @offer(leg.to, spots.on_ramp(number, next), leg.effort + step_effort)
  }

  at = ramp.position(step)
  nearest = Perch.near(at)
  for up in -3..=3 {
    for across in -4..=4 {
      perch = nearest.offset(across, up)
      to = perch.spot(barn) else continue
      if @least_effort[to] > leg.effort { @hop(barn, leg, to, perch.position() - at, 0) }
    }
  }
}

// A ramp that stands on the floor is always taken from there, so these are the others.
fn Search.hop_to_ramps(edit self, barn: Barn, leg: Leg, raised: [(Int, Ramp)]) {
  if raised.is_empty() { return }
  at = leg.end(barn)
  reluctance: F32 = if spots.is_perch(leg.to) { leaving_rails_effort } else { 0 }
  for (number, ramp) in raised {
    // There's an easier route to it already.
    if @least_effort[spots.on_ramp(number, 0)] <= leg.effort + reluctance { continue }
    step = ramp.step_near(at)
    @hop(barn, leg, spots.on_ramp(number, step), ramp.position(step) - at, reluctance)
  }
}

fn Search.hop(edit self, barn: Barn, leg: Leg, to: Spot, span: Vec2, reluctance: F32) {
  effort = leg.effort + span.length_squared() + reluctance + step_effort
  if effort >= @least_effort[to] or span.length() > hops.longest_at_a_step { return }
  (one, other) = (hops.piece_at(leg.to) else return, hops.piece_at(to) else return)
  if barn.reach.timber.is_hop(one, other) { @offer(leg.to, to, effort) }
}
