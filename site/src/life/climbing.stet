// Hens on the ramps, who file up until the rails above are full, and then look for a perch.
import ../rules/spots { HenId }
import ./barn { Barn, unseats_only_by_contest }
import ./comfort
import ./contests
import ./dusk
import ./passing
import ./perch { Perch, longest_shuffle }

// A hen who is cross would sooner fight than wait for more than this many to shuffle along.
const impatient_shuffle = 3

// The highest hen goes first, so that a whole file can move up together.
pub fn tick(edit barn: Barn, number: Int) {
  ramp = barn.ramps[number] else return
  var hens_ahead = 0
  for step in reverse 0..ramp.steps {
    hen = barn.flock.hen_at(spots.on_ramp(number, step)) else continue
    wants_empty_perch = barn.hens[hen].mood == :calm
    if not barn.is_busy(hen) { act(edit barn, hen, number, step, hens_ahead) }
    if wants_empty_perch { hens_ahead += 1 }
  }
}

fn act(edit barn: Barn, hen: HenId, number: Int, step: Int, hens_ahead: Int) {
  proved require barn.has_ramp(number)
  claim if not (old barn).is_sleepy(hen) { spots.is_floor(barn.flock.spot_of(hen)) }
  claim unseats_only_by_contest(old barn, barn, hen)

  if not barn.is_sleepy(hen) { return fly_down(edit barn, hen) }
  if passing.go_on(edit barn, hen) { return }

  // Tempers cool as the light goes, so the last ripples die away before dark.
  if barn.rng.chance(F64(dusk.drowsiness(barn.dusk).powi(3)) * 0.1) { barn.hens[hen].mood = :calm }
  match barn.hens[hen].mood {
    :calm => follow_the_file(edit barn, hen, number, step, hens_ahead)
    :ambitious => if step + 1 + barn.hens[hen].modesty * 2 < barn.ramp(number).steps {
      climb(edit barn, hen, number, step)
    } else {
      insist(edit barn, hen, number, step)
    }
    :thwarted | :displaced(_) => insist(edit barn, hen, number, step)
  }
}

fn follow_the_file(edit barn: Barn, hen: HenId, number: Int, step: Int, hens_ahead: Int) {
  proved require barn.has_ramp(number)
  claim unseats_only_by_contest(old barn, barn, hen)

  is_high_enough = barn.surveys[number].room_from(step + 1 + barn.hens[hen].modesty) <= hens_ahead
  if is_high_enough {
    if step_off(edit barn, hen, Perch.near(barn.position_of(hen)), longest_shuffle) { return }
    if hop_across(edit barn, hen, number, step) { return }
  }

  if barn.surveys[number].room_from(step + 1) > hens_ahead {
    climb(edit barn, hen, number, step)
  } else if barn.surveys[number].room_from(0) > barn.surveys[number].room_from(step) {
    descend(edit barn, hen, number, step)
  } else {
    give_up(edit barn, hen)
  }
}

// She makes straight for the rail that passes this step, and returns false if it has no room.
fn hop_across(edit barn: Barn, hen: HenId, number: Int, step: Int) -> Bool {
  claim result or identical(barn.flock, old barn.flock)
  claim unseats_only_by_contest(old barn, barn, hen)

  exit = barn.surveys[number].exits[step] else return false
  if not exit.is_open_to(barn, hen) { return false }
  gap = exit.nearest_gap(barn) else return false
  exit.squeeze_in(edit barn, hen, gap)
  true
}

// She wants a perch here, even if it's someone's. If she has just lost a try for one, she goes
// lower before she tries again.
fn insist(edit barn: Barn, hen: HenId, number: Int, step: Int) {
  claim unseats_only_by_contest(old barn, barn, hen)

  around = where_to_insist(barn, hen, number, step)
  if step_off(edit barn, hen, around, impatient_shuffle) { return }
  if barn.hens[hen].motion.gait != :lunge and contests.pick_fight(edit barn, hen, around) { return }
  barn.hens[hen].give_way()
  descend(edit barn, hen, number, step)
}

// If no rail touches her step, she looks across to one that passes by. She looks no higher for
// that, or a ripple could run back up the roost.
fn where_to_insist(barn: Barn, hen: HenId, number: Int, step: Int) -> Perch {
  here = Perch.near(barn.position_of(hen))
  if here.spot(barn) is not none { return here }
  exit = barn.surveys[number].exits[step] else return here
  Perch { column: exit.column, tier: min(exit.tier, here.tier) }
}

// She slips past a hen or two who have stopped.
fn climb(edit barn: Barn, hen: HenId, number: Int, step: Int) {
  proved require barn.has_ramp(number)

  for next in step + 1..min(step + 4, barn.ramp(number).steps) {
    spot = spots.on_ramp(number, next)
    if barn.go(hen, spot) { return }
    if barn.flock.hen_at(spot) is some(ahead) and barn.hens[ahead].motion.gait == :walk { return }
  }
}

fn descend(edit barn: Barn, hen: HenId, number: Int, step: Int) {
  for lower in reverse max(step - 24, 0)..max(step - 5, 0) {
    if barn.go(hen, spots.on_ramp(number, lower)) { return }
  }

  give_up(edit barn, hen)
}

// There's no perch for her from this ramp. If she's cut off, she keeps her place on it.
fn give_up(edit barn: Barn, hen: HenId) {
  if barn.is_cut_off(hen) { barn.hens[hen].mood = :calm } else { fly_down(edit barn, hen) }
}

pub fn fly_down(edit barn: Barn, hen: HenId) {
  claim spots.is_floor(barn.flock.spot_of(hen))

  landing = barn.floor_below(barn.position_of(hen))
  barn.go(hen, landing)
}

// Returns false if she sees no room on the rails nearby.
fn step_off(edit barn: Barn, hen: HenId, around: Perch, shuffle: Int) -> Bool {
  claim result or identical(barn.flock, old barn.flock)
  claim unseats_only_by_contest(old barn, barn, hen)

  opening = comfort.best_opening(edit barn, hen, around, shuffle) else return false
  opening.perch.squeeze_in(edit barn, hen, opening.gap)
  barn.hens[hen].mood = :calm
  true
}
