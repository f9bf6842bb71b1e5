// Pecking contests, and the ripples that they send down the roost. A displaced hen lands on a ramp
// a few rails lower and picks on someone there, who does the same in her turn.
import shading { Vec2, vec2 }
import ../rules/flock { Outcome }
import ../rules/roost
import ../rules/spots { HenId, Spot }
import ./barn { Barn, unseats_only_by_contest }
import ./comfort { comfort_at }
import ./hen { Plumage }
import ./layout
import ./motion { Motion }
import ./perch { Perch }

const tiers_fallen: F32 = 4
const farthest_glide: F32 = 18

// A flinch runs this many hens along the rail each way, taking this long from one to the next.
const flinch_reach = 9
const flinch_seconds: F32 = 0.06

// How long a fall is kept, for the feathers that it leaves in the air.
pub const fall_lingers: F32 = 4

// `ripple` counts the displacements that led to this one, itself included.
pub data Fall { winner: HenId, loser: HenId, motion: Motion, plumage: Plumage, ripple: Int }

// She challenges for the best perch nearby whose sitter she doesn't fear, and leaves her friends
// alone. Returns false if there's none.
pub fn pick_fight(edit barn: Barn, hen: HenId, around: Perch) -> Bool {
  claim result or identical(barn.flock, old barn.flock)
  claim unseats_only_by_contest(old barn, barn, hen)

  open_to_her = comfort.noticed(edit barn, hen, around)
    .filter(perch => perch.sitter(barn) is some(rival) and is_fair_game(barn, hen, rival))
  wanted = open_to_her.max_by(perch => comfort_at(barn, hen, perch)) else return false
  hold(edit barn, hen, wanted.sitter(barn) else return false) != :dares_not
}

fn is_fair_game(barn: Barn, hen: HenId, rival: HenId) -> Bool {
  rival != hen
    and not barn.is_busy(rival)
    and not barn.flock.fears(hen, rival)
    and not barn.flock.memories.recalls(hen, rival, :friend)
}

pub fn hold(edit barn: Barn, hen: HenId, rival: HenId) -> ignorable Outcome {
  proved require barn.are_together(hen, rival)

  // The flock's rules, of the one function that the hens fight through.
  spec was = old barn.flock
  claim (result == :dares_not) == flock.remembers(was.memories, hen, rival, :lost_to)
  claim match result {
    :dares_not => identical(barn.flock, was)
    :won => flock.is_one_meeting(was.memories, barn.flock.memories, hen, :beat, rival, :lost_to)
    :lost => flock.is_one_meeting(was.memories, barn.flock.memories, hen, :lost_to, rival, :beat)
  }

  claim barn.contests == old barn.contests + (if result == :dares_not { 0 } else { 1 })
  claim if result == :won {
    barn.flock.spot_of(hen) == was.spot_of(rival)
      and not spots.is_perch(barn.flock.spot_of(rival))
      and not barn.is_cut_off(rival)
      and roost.moves_only(was.roost, barn.flock.roost, hen, rival)
  } else {
    barn.flock.roost == was.roost
  }

  prize = barn.position_of(rival)
  (hers, theirs) = (barn.hens[hen].strength(barn.time()), barn.hens[rival].strength(barn.time()))
  is_stronger = barn.rng.chance(F64(hers / (hers + theirs)))
  landing = ramp_below(barn, prize) else barn.floor_below(prize)
  outcome = barn.challenge(hen, rival, is_stronger, landing)
  match outcome {
    :dares_not => return outcome
    :won => unseat(edit barn, hen, rival)
    :lost => {
      barn.hens[hen].motion = Motion.lunge(barn.position_of(hen), prize, barn.time())
      barn.hens[rival].ruffled_at = barn.time() + 0.2
    }
  }

  barn.contests += 1
  barn.hens[hen].face(prize)
  outcome
}

// The rules have already moved both hens. This plays it out.
fn unseat(edit barn: Barn, winner: HenId, loser: HenId) {
  ripple = if barn.hens[winner].mood is :displaced(earlier) { earlier + 1 } else { 1 }
  barn.longest_ripple = max(barn.longest_ripple, ripple)
  barn.hens[winner].mood = :calm
  barn.hens[loser].mood = :displaced(ripple)

  (start, prize) = (barn.hens[winner].motion.position(barn.time()), barn.position_of(winner))
  barn.hens[winner].motion = Motion.flutter(start, prize, barn.time())
  blow = barn.hens[winner].motion.end() - 0.1
  motion = Motion.tumble(prize, barn.position_of(loser), blow)
  barn.hens[loser].motion = motion
  barn.falls.push(Fall { winner, loser, motion, plumage: barn.hens[loser].plumage, ripple })

  for across in -flinch_reach..=flinch_reach {
    neighbor = Perch.near(prize).offset(across).sitter(barn) else continue
    barn.hens[neighbor].ruffled_at = blow + F32(across.abs()) * flinch_seconds
  }
}

// The nearest free step within reach that's a few rails below a perch.
fn ramp_below(barn: Barn, from: Vec2) -> Spot? {
  claim if result is some(spot) { not barn.reach.is_cut_off(spot) }

  aim = from + vec2(0, tiers_fallen * layout.tier_height)
  var best: Spot? = none, least_distance = farthest_glide
  for number, slot in barn.ramps {
    ramp = slot else continue
    if barn.reach.is_ramp_cut_off(number) { continue }
    nearest = ramp.step_near(aim)
    for step in reverse max(nearest - 20, 0)..=nearest {
      (at, spot) = (ramp.position(step), spots.on_ramp(number, step))
      if at.y < aim.y or not barn.flock.is_free(spot) { continue }
      if (at - aim).length() < least_distance {
        (best, least_distance) = (spot, (at - aim).length())
      }

      break
    }
  }

  best
}
