// How a hen leaves the floor: onto the foot of a ramp, or up to one of the lowest rails.
import ../rules/spots { HenId }
import ./barn { Barn, unseats_only_by_contest }
import ./comfort
import ./hops
import ./perch { Perch }

// Returns false if the first steps are all taken, or are too far away. They can be, since a sawn
// ramp's number is given to the next one that's built.
pub fn board(edit barn: Barn, hen: HenId, number: Int) -> ignorable Bool {
  require hen < barn.hens.size
  claim result or identical(barn.flock, old barn.flock)
  claim if result {
    (barn.ramp(number).foot - (old barn).position_of(hen)).length() < hops.longest_boarding
  }

  ramp = barn.ramps[number] else return false
  is_near = (ramp.foot - barn.position_of(hen)).length() < hops.longest_boarding
  if not is_near { return false }
  for step in 0..min(3, ramp.steps) {
    if not barn.go_quickly(hen, spots.on_ramp(number, step)) { continue }

    // Or a long queue of hens who only want a fight would keep everyone from the last perches.
    if barn.surveys[number].is_neglected { barn.hens[hen].mood = :calm }
    return true
  }

  false
}

// A hen by the wall hops up to a low perch that leads to far room. Returns false if none is free.
pub fn hop_up_to_way(edit barn: Barn, hen: HenId, column: Int) -> Bool {
  claim result or identical(barn.flock, old barn.flock)
  claim unseats_only_by_contest(old barn, barn, hen)

  for across in [0, -1, 1, -2, 2, -3, 3] {
    for tier in 0..hops.low_tiers {
      perch = Perch { column: column + across, tier }
      number = barn.ways.numbers[perch.spot(barn) else continue] else continue
      if barn.ways.points[number].room <= 0 or not hop_up(edit barn, hen, perch) { continue }
      barn.ways.points[number].room -= 1
      return true
    }
  }

  false
}

// She hops up to the best empty perch that she notices overhead. Returns false if there's none.
pub fn hop_up_to_opening(edit barn: Barn, hen: HenId, column: Int) -> Bool {
  claim result or identical(barn.flock, old barn.flock)
  claim unseats_only_by_contest(old barn, barn, hen)

  // Nobody shuffles along for a hen on the floor.
  opening = comfort.best_opening(edit barn, hen, Perch { column, tier: 0 }, 0) else return false
  hop_up(edit barn, hen, opening.perch)
}

// The hop is quick unless there's a perch just below this one. So a ladder's lowest rung takes
// hens as fast at any height, and the rungs above it add little.
fn hop_up(edit barn: Barn, hen: HenId, perch: Perch) -> Bool {
  spot = perch.spot(barn) else return false
  has_perch_below = perch.offset(0, -1).spot(barn) is not none
  has_gone = if has_perch_below { barn.go(hen, spot) } else { barn.go_quickly(hen, spot) }
  if has_gone { barn.hens[hen].mood = :calm }
  has_gone
}
