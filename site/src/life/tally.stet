// The figures that the page shows about the flock.
import ../rules/spots
import ./barn { Barn }
import ./comfort

pub data Tally {
  perches: Int = 0,
  out_of_reach: Int = 0,
  ramps_out_of_reach: Int = 0,
  perched: Int = 0,
  beside_friend: Int = 0,
  climbing: Int = 0,
  on_floor: Int = 0,
  contests: Int = 0,
  longest_ripple: Int = 0,
}

pub fn Tally.of(barn: Barn) -> Tally {
  var tally = Tally {
    perches: barn.flock.roost.is_built[..spots.first_step].count(is_built => is_built),
    out_of_reach: barn.reach.cut_off_perches().size,
    contests: barn.contests,
    longest_ripple: barn.longest_ripple,
  }

  for number in 0..spots.most_ramps {
    if barn.reach.is_ramp_cut_off(number) { tally.ramps_out_of_reach += 1 }
  }

  for hen, spot in barn.flock.roost.spot_of {
    if spots.is_perch(spot) {
      tally.perched += 1
      if comfort.is_beside_friend(barn, hen) { tally.beside_friend += 1 }
    } else if spots.is_floor(spot) {
      tally.on_floor += 1
    } else {
      tally.climbing += 1
    }
  }

  tally
}
