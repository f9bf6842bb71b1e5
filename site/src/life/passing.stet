// Hens on their way to the far perches. Each holds one real perch or step at a time, so on a full
// rail the sitters move along, and the gap comes back to where the next hen gets on.
import ../rules/roost
import ../rules/spots { HenId, Spot }
import ./barn { Barn, keeps_memories, tick_seconds, unseats_only_by_contest }
import ./hops
import ./journeys
import ./ways { Waypoint }

// A hen still counts as part of a file for this long after she has moved.
const filing_seconds = 2 * tick_seconds

// A hen keeps to her ramp if it has room this much higher than a turning leads to.
const height_worth_climbing: F32 = 3

// The farthest hen goes first, so that a whole file can move together.
pub fn tick(edit barn: Barn, first: Size, end: Size) {
  claim keeps_memories(old barn, barn)

  if first == end { return }
  is_anyone_waiting = any hen in 0..barn.hens.size { is_waiting(barn, hen) }
  for number in reverse first..end {
    spot = barn.ways.points[number].spot
    if barn.flock.hen_at(spot) is some(hen) and not barn.is_busy(hen) and barn.is_sleepy(hen) {
      if not spots.is_perch(spot) {
        _ = go_on(edit barn, hen)
      } else if is_anyone_waiting and not make_way(edit barn, hen, number) {
        set_out(edit barn, hen, number)
      }
    }
  }
}

fn is_waiting(barn: Barn, hen: HenId) -> Bool {
  not spots.is_perch(barn.flock.spot_of(hen)) and barn.is_sleepy(hen) and not barn.is_cut_off(hen)
}

// She has only just moved, and there's room ahead. If she stopped to change places, everyone behind
// her would have to wait.
pub fn is_filing(barn: Barn, hen: HenId) -> Bool {
  barn.hens[hen].motion.end() > barn.time() - filing_seconds
    and barn.ways.prospect_from(barn.flock.spot_of(hen)) is not none
}

// A hen on a ramp follows the way to any far room, even if she was looking for a fight. Returns
// false if there's none for her.
pub fn go_on(edit barn: Barn, hen: HenId) -> Bool {
  claim result or identical(barn.flock, old barn.flock)
  claim unseats_only_by_contest(old barn, barn, hen)

  if barn.hens[hen].mood is :displaced(_) { return false }
  spot = barn.flock.spot_of(hen)
  number = barn.ways.numbers[spot] else return false
  lowest = lowest_worth_turning_for(barn, spot)
  if not barn.ways.points[number].onward.any(
    next => has_room_above(barn.ways.points[next], lowest)
  ) {
    return false
  }

  barn.hens[hen].mood = :calm
  if best_move(barn, hen, number, lowest, _ => true) is some(move) { advance(edit barn, hen, move) }
  true
}

fn lowest_worth_turning_for(barn: Barn, spot: Spot) -> F32 {
  :ramp(number, _) = spots.place_of(spot) else return 0
  prospect = barn.surveys[number].prospect else return 0
  if barn.ramps[number]?.is_grounded() == true { prospect + height_worth_climbing } else { 0 }
}

fn has_room_above(point: Waypoint, y: F32) -> Bool { point.room > 0 and point.prospect <= y }

// A sitter moves toward the empty perches. If they're all lower than hers, it's only for a hen
// who's right behind her. Returns false if she stays.
fn make_way(edit barn: Barn, hen: HenId, number: Size) -> Bool {
  proved require spots.is_perch(barn.flock.spot_of(hen))
  claim keeps_memories(old barn, barn) and spots.is_perch(barn.flock.spot_of(hen))
  claim roost.moves_only(old barn.flock.roost, barn.flock.roost, hen, hen)

  point = barn.ways.points[number]
  is_in_the_way = point.from is none
    or (point.from is some(from) and not barn.flock.is_free(barn.ways.points[from].spot))
  lowest: F32 = if is_in_the_way { 0 } else { point.at.y }
  if best_move(barn, hen, number, lowest, spots.is_perch) is some(move) {
    return advance(edit barn, hen, move)
  }

  // With no room ahead, she takes an empty perch just above her, so a quick way helps a slow one.
  point.room <= 0 and spots.perch_above(point.spot) is some(above) and barn.go(hen, above)
}

// She takes a ramp that's the way to some empty perch, if nobody else is making for that, and
// there's light enough. Nobody behind her can hurry her onto it.
fn set_out(edit barn: Barn, hen: HenId, number: Size) {
  claim keeps_memories(old barn, barn)
  claim roost.moves_only(old barn.flock.roost, barn.flock.roost, hen, hen)

  move = best_move(barn, hen, number, 0, spot => journeys.has_time_for_ramp(barn, spot)) else return
  advance(edit barn, hen, move)
}

// She lands on the next waypoint, or slips past it to the one after.
data Move { next: Size, landing: Size, to: Spot }

// Toward the highest room that she can make for. It's none if she has to wait.
fn best_move(
  barn: Barn,
  hen: HenId,
  number: Size,
  lowest: F32,
  is_allowed: fn(Spot) -> Bool,
) -> Move? {
  claim if result is some(move) { is_allowed(move.to) }

  var best: Move? = none, highest = lowest
  for next in barn.ways.points[number].onward {
    if not has_room_above(barn.ways.points[next], highest) { continue }
    landing = landing_for(barn, hen, next) else continue
    move = Move { next, landing, to: barn.ways.points[landing].spot }
    if is_allowed(move.to) { (best, highest) = (move, barn.ways.points[next].prospect) }
  }

  best
}

fn advance(edit barn: Barn, hen: HenId, move: Move) -> ignorable Bool {
  if not barn.go_quickly(hen, move.to) { return false }
  barn.ways.points[move.landing].room -= 1
  if move.next != move.landing { barn.ways.points[move.next].room -= 1 }
  true
}

fn landing_for(barn: Barn, hen: HenId, next: Size) -> Size? {
  if can_land(barn, hen, barn.ways.points[next]) { return next }
  barn.ways.points[next].onward.first_where(beyond => can_land(barn, hen, barn.ways.points[beyond]))
}

// The ways may be stale, and a sawn ramp's number is given to the next one that's built.
fn can_land(barn: Barn, hen: HenId, point: Waypoint) -> Bool {
  point.room > 0
    and barn.flock.is_free(point.spot)
    and (barn.position(point.spot) - barn.position_of(hen)).length() <= hops.longest_slip
}
