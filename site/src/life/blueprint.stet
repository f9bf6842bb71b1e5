// A record of a barn's rails and ramps, from which they can be put back exactly.
import json { Json }
import ../rules/spots { Spot }
import ./barn { Barn, keeps_memories }
import ./carpentry
import ./ramp { Ramp }

// `has_perch` goes by spot. Each ramp keeps its number, which tells apart two that are drawn alike.
pub data Blueprint { has_perch: List<Bool>, ramps: List<Ramp?> }
  where has_perch.size == spots.first_step and ramps.size == spots.most_ramps

Blueprint is Json { is_saved = true }

pub fn Blueprint.of(barn: Barn) -> Blueprint {
  claim result.describes(barn)

  Blueprint { has_perch: barn.flock.roost.is_built[..spots.first_step], ramps: barn.ramps }
}

pub fn Blueprint.to_text(self) -> Text { json.encode(self) }

// It's none unless the text is of a roost that the viewer could have built.
pub fn Blueprint.read(text: Str) -> Blueprint? {
  found = try json.try_decode<Blueprint>(text)
  if found.could_be_built() { found } else { none }
}

fn Blueprint.could_be_built(self) -> Bool {
  under_the_roof = carpentry.possible_perches().count(spot => @has_perch[spot])
  under_the_roof == @has_perch.count(it => it)
    and @ramps.filter_map(slot => slot).all(carpentry.could_be_fitted)
}

pub spec fn Blueprint.describes(self, barn: Barn) -> Bool {
  (every spot in 0..spots.first_step { barn.flock.roost.is_built[spot] == @has_perch[spot] })
    and every number in 0..spots.most_ramps { is_same(barn.ramps[number], @ramps[number]) }
}

// The prover doesn't know that a ramp's ends are never NaN, which wouldn't equal itself.
spec fn is_same(one: Ramp?, other: Ramp?) -> Bool { one == other or identical(one, other) }

// Whether this has the very perch, ramp or floor that a barn has at a spot.
spec fn Blueprint.spares(self, barn: Barn, spot: Spot) -> Bool {
  match spots.place_of(spot) {
    :perch(_, _) => @has_perch[spot]
    :ramp(number, _) => barn.ramps[number] == @ramps[number]
    :floor(_, _) => true
  }
}

spec fn stays_or_falls(was: Spot, now: Spot, is_spared: Bool) -> Bool {
  if is_spared { now == was } else { spots.is_floor(now) }
}

// Takes down and puts up just what differs.
pub fn Blueprint.restore(self, edit barn: Barn) {
  claim @describes(barn)
  claim keeps_memories(old barn, barn) and identical(barn.grain, old barn.grain)
  claim identical(barn.dusk, old barn.dusk) and barn.contests == old barn.contests

  // A hen whose timber goes is on the floor, and no other moves. So what's put back is empty.
  claim every hen, spot in old barn.flock.roost.spot_of {
    stays_or_falls(spot, barn.flock.spot_of(hen), @spares(old barn, spot))
  }

  @restore_rails(edit barn)
  @restore_ramps(edit barn)
}

fn Blueprint.restore_rails(self, edit barn: Barn) {
  claim every spot in 0..spots.first_step { barn.flock.roost.is_built[spot] == @has_perch[spot] }
  claim identical(barn.ramps, old barn.ramps) and barn.flock.size() == (old barn).flock.size()
  claim every hen, was in old barn.flock.roost.spot_of {
    stays_or_falls(was, barn.flock.spot_of(hen), not spots.is_perch(was) or @has_perch[was])
  }

  var wanted = List<Spot>(), unwanted = List<Spot>()
  for spot in 0..spots.first_step {
    invariant every other in 0..spots.count {
      wanted.has(other) == (other < spot and @has_perch[other])
        and unwanted.has(other) == (other < spot and not @has_perch[other])
    }

    if @has_perch[spot] { wanted.push(spot) } else { unwanted.push(spot) }
  }

  barn.remove_perches(unwanted)
  barn.add_perches(wanted)
}

fn Blueprint.restore_ramps(self, edit barn: Barn) {
  claim every number in 0..spots.most_ramps { is_same(barn.ramps[number], @ramps[number]) }
  claim every spot in 0..spots.first_step {
    barn.flock.roost.is_built[spot] == (old barn).flock.roost.is_built[spot]
  }

  claim every hen, was in old barn.flock.roost.spot_of {
    stays_or_falls(was, barn.flock.spot_of(hen), spots.is_perch(was) or @spares(old barn, was))
  }

  for number in 0..spots.most_ramps {
    invariant every hen, was in old barn.flock.roost.spot_of {
      is_done = spots.first_step <= was < spots.first_step + number * spots.most_steps
      stays_or_falls(was, barn.flock.spot_of(hen), not is_done or @spares(old barn, was))
    }

    if barn.ramps[number] == @ramps[number] { continue }
    barn.remove_ramp(number)
    if @ramps[number] is some(ramp) { barn.add_ramp(number, ramp) }
  }
}
