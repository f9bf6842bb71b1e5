// Hens on the floor, who scratch about with their friends until they're sleepy, and then queue for
// a ramp or a low rail.
import shading { Vec2, random, vec2 }
import ../rules/spots { HenId, Spot }
import ./barn { Barn, tick_seconds, unseats_only_by_contest }
import ./boarding
import ./dusk
import ./feeding
import ./hen { Queue }
import ./hops
import ./layout
import ./motion { Motion }

// A stride is a move from one spot on the floor to the next.
const stride_seconds = 2 * tick_seconds

// A hen thinks again about which queue to join once in this many ticks.
const ticks_between_choices = 16

// From this near the back wall, she can hop straight up to the lowest rails.
const hopping_rows = 10

// Those who queue for a low rail come right up to the wall, where the hop is shortest.
const wall_rows = 4

// She'd sooner file up a ramp, so a low rail seems this much farther than it is.
const low_rail_detour: F32 = 30

// Each time that she thinks, a plucky hen may resolve to fight for a high perch. That's likelier
// when there's no other way to get one.
const ambition = 0.004
const ambition_when_full = 0.02

pub fn act(edit barn: Barn, hen: HenId, column: Int, row: Int) {
  proved require spots.is_floor(barn.flock.spot_of(hen))
  claim unseats_only_by_contest(old barn, barn, hen)

  // A ripple ends when it reaches the floor.
  if barn.hens[hen].mood.is_cross() { barn.hens[hen].mood = :calm }
  if feeding.forage(edit barn, hen, column, row) { return }
  if not barn.is_sleepy(hen) { return potter(edit barn, hen, column, row) }
  if (barn.ticks + hen) % ticks_between_choices < 2 {
    think(edit barn, hen)
    if row < hopping_rows and boarding.hop_up_to_opening(edit barn, hen, column) { return }
  }

  match barn.hens[hen].queue {
    none => potter(edit barn, hen, column, row)
    some(:ramp(number)) => {
      ramp = barn.ramps[number] else return
      is_near = (ramp.foot - barn.hens[hen].motion.to).length() < hops.boarding_distance
      if is_near and boarding.board(edit barn, hen, number) { return }
      walk_toward(edit barn, hen, column, row, ramp.foot)
    }
    some(:low_rail(goal)) => {
      if row < wall_rows and boarding.hop_up_to_way(edit barn, hen, column) { return }
      walk_toward(edit barn, hen, column, row, below_rail(goal))
    }
  }
}

fn below_rail(column: Int) -> Vec2 { vec2(layout.perch_position(column, 0).x, 1) }

fn think(edit barn: Barn, hen: HenId) {
  if barn.dusk > dusk.last_call {
    barn.hens[hen].queue = none
    return
  }

  barn.hens[hen].queue = chosen_queue(barn, hen)
  odds = if barn.hens[hen].queue is none { ambition_when_full } else { ambition }
  if barn.rng.chance(odds * F64(barn.hens[hen].pluck)) { barn.hens[hen].mood = :ambitious }
}

fn chosen_queue(barn: Barn, hen: HenId) -> Queue? {
  var chosen: Queue? = none, least_distance: F32 = 10_000
  at = barn.hens[hen].motion.to
  low_perch = barn.ways.low_rails[layout.column_at(at).clamp(0, spots.columns - 1)]
  if low_perch is some(spot) and barn.ways.prospect_from(spot) is some(prospect) {
    chosen = :low_rail(spots.column_of(spot))
    least_distance =
      (below_rail(spots.column_of(spot)) - at).length() + prospect * 0.25 + low_rail_detour
  }

  for number in 0..spots.most_ramps {
    distance = seeming_distance(barn, hen, number) else continue
    if distance < least_distance { (chosen, least_distance) = (Queue.ramp(number), distance) }
  }

  chosen
}

// How far away a ramp seems, or none if it's no use to her. It seems nearer if it has room high up,
// or hens of her own kind on it. The later it gets, the more she minds a long queue.
fn seeming_distance(barn: Barn, hen: HenId, number: Int) -> F32? {
  ramp = try barn.ramps[number]
  if not ramp.is_grounded() { return none }
  seen = barn.surveys[number]
  prospect = if barn.hens[hen].mood == :ambitious {
    ramp.top.y
  } else {
    try barn.prospect_from(number, 0)
  }

  (ramp.foot - barn.hens[hen].motion.to).length()
    + prospect * 0.25
    + F32(seen.crowd) * (0.05 + barn.dusk * barn.dusk * 0.2)
    - seen.share_of(barn.hens[hen].plumage) * 32
    + random(hen * spots.most_ramps + number) * 8
}

// One stride toward a point. If someone is in the way, she goes to one side or pushes past. Rows
// are close together, so a stride crosses two.
pub fn walk_toward(edit barn: Barn, hen: HenId, column: Int, row: Int, goal: Vec2) {
  proved require spots.is_floor(barn.flock.spot_of(hen))
  claim unseats_only_by_contest(old barn, barn, hen)

  (across, down) = (layout.column_at(goal) - column, layout.row_at(goal) - row)
  is_sideways = barn.rng.below(across.abs() + down.abs() + 1) < across.abs()
  (ahead_x, ahead_y) = if is_sideways { (across.clamp(-1, 1), 0) } else { (0, down.clamp(-2, 2)) }
  side = barn.rng.below(2) * 2 - 1
  for swerve in [0, side, -side] {
    spot = spots.on_floor(
      column + ahead_x + (if is_sideways { 0 } else { swerve }),
      row + ahead_y + ahead_x * swerve,
    ) else continue
    if barn.go(hen, spot, stride_seconds) { return }
  }

  blocker = barn.flock.hen_at(spots.on_floor(column + ahead_x, row + ahead_y)) else return
  has_other_plans = barn.hens[blocker].queue != barn.hens[hen].queue
    or barn.is_hungry(blocker) != barn.is_hungry(hen)
  if has_other_plans and not barn.is_busy(blocker) { barn.trade(hen, blocker, stride_seconds) }
}

// Mostly she just stands there.
fn potter(edit barn: Barn, hen: HenId, column: Int, row: Int) {
  proved require spots.is_floor(barn.flock.spot_of(hen))
  claim unseats_only_by_contest(old barn, barn, hen)

  match barn.rng.below(50) {
    0..=2 => peck(edit barn, hen)
    3 => if first_friend(barn, hen) is some(friend) {
      walk_toward(edit barn, hen, column, row, barn.hens[friend].motion.to)
    }
    4 => if spot_beside(edit barn, column, row) is some(spot) { barn.go(hen, spot, stride_seconds) }
    5..=7 => {
      spot = spot_beside(edit barn, column, row)
      other = barn.flock.hen_at(spot) else return
      if other != hen and barn.are_alike(hen, other) { barn.befriend(hen, other) }
    }
    else => {}
  }
}

fn spot_beside(edit barn: Barn, column: Int, row: Int) -> Spot? {
  spots.on_floor(column + barn.rng.between(-1, 1), row + barn.rng.between(-1, 1))
}

fn first_friend(barn: Barn, hen: HenId) -> HenId? {
  barn.flock.memories.of[hen].first_where(known => known.bond == :friend)?.hen
}

pub fn peck(edit barn: Barn, hen: HenId) {
  barn.hens[hen].motion = Motion.peck(barn.hens[hen].motion.to, barn.time())
}
