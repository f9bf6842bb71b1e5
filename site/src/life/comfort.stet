// What every hen wants: a high perch, beside a friend, and away from anyone who has beaten her.
import ../rules/memory { Bond }
import ../rules/spots { HenId }
import ./barn { Barn }
import ./perch { Perch }

const per_tier = 2
const beside_friend = 14
const per_neighbor_of_her_kind = 3

// A hen who has beaten her spoils the perches that are nearer than this, the nearest most.
pub const shunning_distance = 5
const per_step_nearer_bully = 7

pub fn comfort_at(barn: Barn, hen: HenId, perch: Perch) -> Int {
  var total = perch.tier * per_tier + kin_around(barn, hen, perch) * per_neighbor_of_her_kind
  for known in barn.flock.memories.of[hen] {
    theirs = Perch.of(barn, known.hen) else continue
    total += company(known.bond, theirs.column - perch.column, theirs.tier - perch.tier)
  }

  total
}

fn company(bond: Bond, across: Int, up: Int) -> Int {
  match bond {
    :friend => if up == 0 and across.abs() == 1 { beside_friend } else { 0 }
    :lost_to => -per_step_nearer_bully * max(shunning_distance - across.abs() - up.abs() * 2, 0)
    :beat => 0
  }
}

// Among strangers, a hen likes those who look like her friends.
fn kin_around(barn: Barn, hen: HenId, perch: Perch) -> Int {
  [perch.offset(-1), perch.offset(1), perch.offset(0, 1), perch.offset(0, -1)].count(
    next => next.sitter(barn) is some(other) and other != hen and barn.are_alike(hen, other)
  )
}

pub fn is_beside_friend(barn: Barn, hen: HenId) -> Bool {
  perch = Perch.of(barn, hen) else return false
  [-1, 1].any(
    side => perch.offset(side).sitter(barn) is some(other)
      and barn.flock.memories.recalls(hen, other, :friend)
  )
}

// A perch that a hen could squeeze into, and how much she'd like it.
pub data Opening { perch: Perch, gap: Int, comfort: Int }

// The best opening that a hen notices around a perch. Nobody looks everywhere, so it's a few
// perches at random, and those beside any friend who is within calling distance.
pub fn best_opening(edit barn: Barn, hen: HenId, around: Perch, shuffle: Int) -> Opening? {
  require hen < barn.hens.size
  claim identical(barn.flock, old barn.flock)
  claim if result is some(found) {
    found.perch.has_gap_at(barn.flock, found.gap) and found.perch.is_on_her_island(barn, hen)
  }

  var best: Opening? = none
  for perch in noticed(edit barn, hen, around) {
    gap = perch.nearest_gap(barn, shuffle) else continue
    opening = Opening { perch, gap, comfort: comfort_at(barn, hen, perch) - gap.abs() / 4 }
    if best is some(other) and other.comfort >= opening.comfort { continue }
    best = opening
  }

  best
}

pub fn noticed(edit barn: Barn, hen: HenId, around: Perch) -> List<Perch> {
  require hen < barn.hens.size
  claim every perch in result { perch.is_on_her_island(barn, hen) }

  var perches = List<Perch>()
  for up in -1..=2 { perches.push(around.offset(barn.rng.between(-5, 5), up)) }
  for known in barn.flock.memories.of[hen] {
    if known.bond != :friend { continue }
    theirs = Perch.of(barn, known.hen) else continue
    if (theirs.column - around.column).abs() <= 9 and (theirs.tier - around.tier).abs() <= 3 {
      perches.push(theirs.offset(if theirs.column < around.column { 1 } else { -1 }))
    }
  }

  perches.retain(perch => perch.is_open_to(barn, hen))
  perches
}
