// The roost and the hens' memories together. The rest of the program can read both, but the only
// way that it can hold a contest is `challenge`.
import ./memory { Bond, Memories }
import ./roost { Roost }
import ./spots { HenId, Spot }

pub type Flock { pub readonly roost: Roost, pub readonly memories: Memories }
  // These bind any method that's added later, too. No hen is ever lost, only a meeting changes a
  // memory, and only carpentry changes what's built.
  claim every method { @size() == (old self).size() }
  claim every method except [challenge, befriend] { identical(@memories, old @memories) }
  claim every method except [build, dismantle] { @roost.is_built == old @roost.is_built }
  // No other call leaves a hen off the rails with another in her place. Two moves could, so each
  // hen's turn claims `unseats_only_by_contest`.
  claim every method except [challenge] {
    every hen, spot in old @roost.spot_of {
      if spots.is_perch(spot) and not spots.is_perch(@spot_of(hen)) { @hen_at(spot) is none }
    }
  }

// All that a meeting does to the flock's memories: each of the two hens notes what the other now is
// to her, and nobody else learns or forgets anything.
pub spec fn is_one_meeting(
  was: Memories,
  now: Memories,
  hen: HenId,
  hers: Bond,
  other: HenId,
  theirs: Bond,
) -> Bool {
  memory.is_after_meeting(now.of[hen], was.of[hen], other, hers)
    and memory.is_after_meeting(now.of[other], was.of[other], hen, theirs)
    and every bystander in 0..spots.flock_size {
      bystander == hen or bystander == other or now.of[bystander] == was.of[bystander]
    }
}

// These two are apart from the code's own questions, so that a slip in one of those can't hide.
pub spec fn remembers(memories: Memories, hen: HenId, other: HenId, bond: Bond) -> Bool {
  any known in memories.of[hen] { known.hen == other and known.bond == bond }
}

pub spec fn either_remembers_a_contest(memories: Memories, hen: HenId, other: HenId) -> Bool {
  any bond in [Bond.beat, Bond.lost_to] {
    remembers(memories, hen, other, bond) or remembers(memories, other, hen, bond)
  }
}

// How a challenge went, for the challenger.
pub type Outcome = dares_not | won | lost

// A flock of strangers, with a hen at or near each of these spots on the floor.
pub fn Flock.new(places: [Spot]) -> Flock {
  require places.size <= spots.flock_size
  claim result.size() == places.size
  claim every known in result.memories.of { known.is_empty() }
  claim every spot in 0..spots.first_on_floor { not result.roost.is_built[spot] }

  var roost = Roost()
  for place in places { roost.admit(place) }
  Flock { roost, memories: Memories() }
}

pub fn Flock.size(self) -> Size { @roost.spot_of.size }

pub fn Flock.spot_of(self, hen: HenId) -> Spot { @roost.spot_of[hen] }

// Who is at a spot, if there's such a spot.
pub fn Flock.hen_at(self, spot: Spot?) -> HenId? { @roost.occupant[try spot] }

pub fn Flock.is_free(self, spot: Spot) -> Bool { @roost.is_free(spot) }

pub fn Flock.fears(self, hen: HenId, other: HenId) -> Bool {
  @memories.recalls(hen, other, :lost_to)
}

// One hen challenges another for her spot. `is_stronger` says how a fight would go, but a defender
// who remembers beating this challenger keeps her place without one. If the defender is displaced,
// she tries to come down at `landing`.
pub fn Flock.challenge(
  edit self,
  challenger: HenId,
  defender: HenId,
  is_stronger: Bool,
  landing: Spot,
) -> Outcome {
  require challenger < @size() and defender < @size() and challenger != defender
  claim never panics

  // A hen never challenges one that she remembers losing to, and nothing else stops her.
  claim (result == :dares_not) == remembers(old @memories, challenger, defender, :lost_to)
  claim if result == :dares_not { identical(self, old self) }

  // She wins if she's the stronger, unless the defender remembers beating her.
  claim if result != :dares_not {
    (result == :won) == (is_stronger and not remembers(old @memories, defender, challenger, :beat))
  }

  // The harm: a hen loses her perch to one that she remembers beating.
  claim if remembers(old @memories, defender, challenger, :beat) {
    @spot_of(defender) == (old self).spot_of(defender)
  }

  // Both birds record the same result.
  claim if result == :won {
    @memories.recalls(challenger, defender, :beat)
      and @memories.recalls(defender, challenger, :lost_to)
  }

  claim if result == :lost {
    @memories.recalls(challenger, defender, :lost_to)
      and @memories.recalls(defender, challenger, :beat)
  }

  claim if result == :won {
    is_one_meeting(old @memories, @memories, challenger, :beat, defender, :lost_to)
  }

  claim if result == :lost {
    is_one_meeting(old @memories, @memories, challenger, :lost_to, defender, :beat)
  }

  // The winner has the spot, a displaced hen is on a ramp or the floor, and nobody else moves.
  claim if result == :won {
    @spot_of(challenger) == (old self).spot_of(defender) and not spots.is_perch(@spot_of(defender))
  } else {
    @roost == old @roost
  }

  claim roost.moves_only(old @roost, @roost, challenger, defender)
  claim if result == :won and (old self).is_free(landing) and not spots.is_perch(landing) {
    @spot_of(defender) == landing
  }

  claim if result == :won {
    @spot_of(defender) == landing or spots.is_floor(@spot_of(defender))
  }

  if @fears(challenger, defender) { return :dares_not }
  if not is_stronger or @memories.recalls(defender, challenger, :beat) {
    @memories.record(challenger, defender, :lost_to)
    return :lost
  }

  @memories.record(challenger, defender, :beat)
  @roost.displace(challenger, defender, landing)
  :won
}

// Makes or renews a friendship, unless either hen remembers a contest with the other.
pub fn Flock.befriend(edit self, hen: HenId, other: HenId) -> ignorable Bool {
  require hen != other
  claim result == not either_remembers_a_contest(old @memories, hen, other)
  claim if result {
    @memories.recalls(hen, other, :friend)
      and @memories.recalls(other, hen, :friend)
      and is_one_meeting(old @memories, @memories, hen, :friend, other, :friend)
  } else {
    identical(self, old self)
  }

  claim @roost == old @roost

  // Nobody gets out of a defeat by making up.
  claim if (old self).fears(hen, other) or (old self).fears(other, hen) {
    identical(self, old self)
  }

  if @has_quarreled(hen, other) or @has_quarreled(other, hen) { return false }
  @memories.record(hen, other, :friend)
  true
}

fn Flock.has_quarreled(self, hen: HenId, other: HenId) -> Bool {
  @memories.of[hen].any(known => known.hen == other and known.bond != :friend)
}

// Moves a hen if the spot is free, and returns whether it was.
pub fn Flock.move(edit self, hen: HenId, to: Spot) -> Bool {
  require hen < @size()
  claim result == (old self).is_free(to)
  claim if result { @spot_of(hen) == to } else { identical(self, old self) }
  claim roost.moves_only(old @roost, @roost, hen, hen)

  @roost.move(hen, to)
}

// Two hens change places, but only if neither loses a perch by it.
pub fn Flock.trade(edit self, hen: HenId, other: HenId) {
  require hen < @size() and other < @size()
  proved require spots.is_perch(@spot_of(hen)) == spots.is_perch(@spot_of(other))
  claim @spot_of(hen) == (old self).spot_of(other) and @spot_of(other) == (old self).spot_of(hen)
  claim roost.moves_only(old @roost, @roost, hen, other)

  @roost.swap(hen, other)
}

pub fn Flock.build(edit self, spot: Spot) {
  claim @roost.is_built[spot] and roost.alters_only(old @roost, @roost, spot)
  claim @roost.spot_of == old @roost.spot_of

  @roost.build(spot)
}

// The spot is gone, whoever stood there comes down on a ramp or the floor, and nobody else moves.
pub fn Flock.dismantle(edit self, spot: Spot, landing: Spot) {
  require not spots.is_floor(spot)
  claim never panics
  claim not @roost.is_built[spot] and roost.alters_only(old @roost, @roost, spot)
  claim every hen, was in old @roost.spot_of {
    if was == spot {
      not spots.is_perch(@spot_of(hen))
        and (@spot_of(hen) == landing or spots.is_floor(@spot_of(hen)))
    } else {
      @spot_of(hen) == was
    }
  }

  @roost.dismantle(spot, landing)
}
