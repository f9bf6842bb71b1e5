// What the hens remember of each other. Memories are only ever written in pairs, so two hens can
// forget at different times but can never disagree.
import ./spots { HenId }

pub const capacity = 6

// What one hen is to another: her friend, a hen that she beat, or a hen that she lost to.
pub type Bond = friend | beat | lost_to

pub data Acquaintance { hen: HenId, bond: Bond }

// The same bond, as the other hen sees it.
table mirrored(bond: Bond) -> Bond {
  :friend  => :friend
  :beat    => :lost_to
  :lost_to => :beat
}

// Each hen's acquaintances, with the one that she met most recently first.
pub type Memories { pub readonly of: List<List<Acquaintance>> } where of.size == spots.flock_size
  // A hen remembers at most six others, and one thing about each.
  claim every known in @of { known.size <= 6 and has_no_repeats(known) }
  claim every one in 0..spots.flock_size {
    every hers in @of[one] { hers.hen != one }
  }
  // Two hens who remember each other agree.
  claim every one in 0..spots.flock_size {
    every hers in @of[one] {
      every theirs in @of[hers.hen] { theirs.hen != one or theirs.bond == mirrored(hers.bond) }
    }
  }

spec fn has_no_repeats(known: [Acquaintance]) -> Bool {
  every later in 0..known.size {
    every earlier in 0..later { known[earlier].hen != known[later].hen }
  }
}

// All that a meeting does to one hen's memories. The hen that she met comes first, and then her
// five latest others, as they were and in the same order.
pub spec fn is_after_meeting(
  now: [Acquaintance],
  was: [Acquaintance],
  met: HenId,
  bond: Bond,
) -> Bool {
  others = was.filter(known => known.hen != met)
  now == [Acquaintance { hen: met, bond }] + others[..min(others.size, 5)]
}

pub fn Memories.new() -> Memories {
  claim every known in result.of { known.is_empty() }

  Memories { of: List.filled(spots.flock_size, []) }
}

pub fn Memories.recalls(self, hen: HenId, other: HenId, bond: Bond) -> Bool {
  @of[hen].has(Acquaintance { hen: other, bond })
}

pub fn Memories.knows(self, hen: HenId, other: HenId) -> Bool {
  @of[hen].any(known => known.hen == other)
}

// A new meeting replaces any earlier one with that hen, and may crowd out the oldest memory.
fn after_meeting(known: [Acquaintance], latest: Acquaintance) -> List<Acquaintance> {
  claim is_after_meeting(result, known, latest.hen, latest.bond)
  claim if has_no_repeats(known) { has_no_repeats(result) }

  var kept: List<Acquaintance> = [latest]
  for earlier in known {
    if earlier.hen != latest.hen and kept.size < capacity { kept.push(earlier) }
  }

  kept
}

// Writes a meeting into both hens' memories. `bond` is what `other` now is to `hen`.
pub fn Memories.record(edit self, hen: HenId, other: HenId, bond: Bond) {
  require hen != other
  claim is_after_meeting(@of[hen], (old @of)[hen], other, bond)
  claim is_after_meeting(@of[other], (old @of)[other], hen, mirrored(bond))
  claim every bystander in 0..spots.flock_size {
    bystander == hen or bystander == other or @of[bystander] == (old @of)[bystander]
  }

  // Both birds record the same result. That follows from the above, but it's how SPEC.md puts it.
  claim @recalls(hen, other, bond) and @recalls(other, hen, mirrored(bond))

  @of[hen] = after_meeting(@of[hen], Acquaintance { hen: other, bond })
  @of[other] = after_meeting(@of[other], Acquaintance { hen, bond: mirrored(bond) })
}

// The harm that writing in pairs rules out: two hens who each think that they won, or each hide
// from the other.
pub proof fn no_contest_has_two_winners(memories: Memories, one: HenId, other: HenId) {
  claim not (memories.recalls(one, other, :beat) and memories.recalls(other, one, :beat))
  claim not (memories.recalls(one, other, :lost_to) and memories.recalls(other, one, :lost_to))
}

// Nor does a hen take for a friend one who remembers their last meeting as a fight.
pub proof fn no_friendship_is_half_a_contest(memories: Memories, one: HenId, other: HenId) {
  require memories.recalls(one, other, :friend)
  claim not memories.recalls(other, one, :beat) and not memories.recalls(other, one, :lost_to)
}
