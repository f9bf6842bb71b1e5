import random
import ../life/helpers { barn_at_bedtime, scribble }

test "every perch and ramp is drawn, and marked just if it's out of reach" (seed: u16) {
  set_time_limit(5m)
  var barn = barn_at_bedtime(0), rng = random.new(seed)
  scribble(edit barn, edit rng)
  beams = rails(barn)
  for spot in 0..spots.first_step {
    if not barn.flock.roost.is_built[spot] { continue }
    at = barn.position(spot)
    under_it = beams.filter(beam => beam.from.y == at.y and beam.from.x < at.x < beam.to.x)
    expect under_it.map(beam => beam.is_cut_off) == [barn.reach.is_cut_off(spot)]
  }

  for number, slot in barn.ramps {
    ramp = slot else continue
    is_cut_off = barn.reach.is_cut_off(spots.on_ramp(number, ramp.steps - 1))
    expect ramps(barn).has(Beam { from: ramp.foot, to: ramp.top, is_ramp: true, is_cut_off })
  }
}
