// Hens on the rails, who get to know their neighbors and keep an eye out for somewhere better.
import ../rules/roost
import ../rules/spots { HenId }
import ./barn { Barn, unseats_only_by_contest }
import ./climbing
import ./comfort { comfort_at }
import ./contests
import ./dusk
import ./hops
import ./journeys
import ./layout
import ./passing
import ./perch { Perch }

// A hen who already has a perch won't put many others to the trouble of shuffling.
const polite_shuffle = 5

// A move has to be this much better to be worth getting up for.
const inertia = 1
const tiers_worth_climbing: F32 = 10

pub fn act(edit barn: Barn, hen: HenId, perch: Perch) {
  proved require spots.place_of(barn.flock.spot_of(hen)) == :perch(perch.column, perch.tier)
  claim if not (old barn).is_sleepy(hen) { spots.is_floor(barn.flock.spot_of(hen)) }
  claim unseats_only_by_contest(old barn, barn, hen)

  if not barn.is_sleepy(hen) { return climbing.fly_down(edit barn, hen) }
  if barn.rng.chance(F64(dusk.drowsiness(barn.dusk))) { return }
  neighbor = perch.offset(barn.rng.below(2) * 2 - 1).sitter(barn)
  if neighbor is some(other) and greet(edit barn, hen, other) { return }
  if passing.is_filing(barn, hen) { return }
  _ = move_to_gap(edit barn, hen, perch)
    or take_ramp(edit barn, hen, perch)
    or trade(edit barn, hen, perch)
}

// Friends keep each other in mind, and strangers may take to each other or come to blows. Returns
// whether they fought.
fn greet(edit barn: Barn, hen: HenId, neighbor: HenId) -> Bool {
  proved require barn.are_together(hen, neighbor)
  claim result or barn.flock.roost == old barn.flock.roost
  claim result or barn.contests == old barn.contests
  claim unseats_only_by_contest(old barn, barn, hen)

  if barn.flock.memories.knows(hen, neighbor) {
    barn.befriend(hen, neighbor)
    return false
  }

  (friendly, quarrelsome) = if barn.are_alike(hen, neighbor) {
    (0.12, 0.0006)
  } else {
    (0.004, 0.008)
  }

  if barn.rng.chance(friendly) {
    barn.befriend(hen, neighbor)
  } else if barn.rng.chance(quarrelsome) and not barn.is_busy(neighbor) {
    return contests.hold(edit barn, hen, neighbor) != :dares_not
  }

  false
}

fn move_to_gap(edit barn: Barn, hen: HenId, perch: Perch) -> Bool {
  opening = comfort.best_opening(edit barn, hen, perch, polite_shuffle) else return false

  // She can't be both the newcomer and one of those who shuffle to make room.
  from_opening = perch.column - opening.perch.column
  is_in_the_way =
    opening.perch.tier == perch.tier and min(opening.gap, 0) <= from_opening <= max(opening.gap, 0)
  if is_in_the_way or opening.comfort <= comfort_at(barn, hen, perch) + inertia { return false }
  opening.perch.squeeze_in(edit barn, hen, opening.gap)
  true
}

// A hen gives up her perch for a passing ramp, if it leads to room that's a good way higher, and
// she has time to get there.
fn take_ramp(edit barn: Barn, hen: HenId, perch: Perch) -> Bool {
  claim result or identical(barn.flock, old barn.flock)
  claim roost.moves_only(old barn.flock.roost, barn.flock.roost, hen, hen)

  at = perch.position()
  for number, slot in barn.ramps {
    ramp = slot else continue
    step = ramp.step_near(at)
    prospect = barn.prospect_from(number, step) else continue
    is_worth_it = prospect < at.y - tiers_worth_climbing * layout.tier_height
    if is_worth_it and ramp.distance_to(at) < hops.boarding_distance {
      spot = spots.on_ramp(number, step)
      if barn.can_get_to(hen, spot) and journeys.has_time_for_ramp(barn, spot) {
        return barn.go(hen, spot)
      }
    }
  }

  false
}

// Two hens clamber past each other, if one gains by it and the other hardly minds.
fn trade(edit barn: Barn, hen: HenId, perch: Perch) -> Bool {
  proved require spots.is_perch(barn.flock.spot_of(hen))
  claim barn.flock.size() == (old barn).flock.size()
  claim every other, was in old barn.flock.roost.spot_of {
    spots.is_perch(barn.flock.spot_of(other)) == spots.is_perch(was)
  }

  now = comfort_at(barn, hen, perch)
  for wanted in comfort.noticed(edit barn, hen, perch) {
    other = wanted.sitter(barn) else continue
    if other == hen or barn.is_busy(other) { continue }
    if comfort_at(barn, hen, wanted) <= now + inertia { continue }
    if comfort_at(barn, other, perch) < comfort_at(barn, other, wanted) - inertia { continue }
    barn.trade(hen, other, 0.5)
    return true
  }

  false
}
