import ./memory

const best_perch: Spot = 500
const ramp_step: Spot = spots.first_step

// Twelve strangers, of whom hen 0 has the only perch.
fn small_flock() -> Flock {
  var flock = Flock(List.filled_by(12, hen => spots.first_on_floor + hen))
  flock.build(best_perch)
  flock.build(ramp_step)
  expect flock.move(0, best_perch)
  flock
}

// Gives a hen enough new friends to crowd out everything else.
fn distract(edit flock: Flock, hen: HenId) {
  for friend in 2..2 + memory.capacity { flock.befriend(hen, friend) }
}

test "the winner takes the perch, and the loser won't try to take it back" {
  var flock = small_flock()
  expect flock.challenge(1, 0, true, ramp_step) == :won
  expect flock.spot_of(1) == best_perch and flock.spot_of(0) == ramp_step
  expect flock.challenge(0, 1, true, ramp_step) == :dares_not
}

test "a hen who has forgotten a defeat tries again, and loses to one who remembers" {
  var flock = small_flock()
  expect flock.challenge(1, 0, false, ramp_step) == :lost
  distract(edit flock, 1)
  expect flock.challenge(1, 0, true, ramp_step) == :lost
}

test "once both have forgotten, the order is open again" {
  var flock = small_flock()
  expect flock.challenge(1, 0, false, ramp_step) == :lost
  distract(edit flock, 1)
  distract(edit flock, 0)
  expect flock.challenge(1, 0, true, ramp_step) == :won
}

test "a defeat can't be wiped out by making friends" {
  var flock = small_flock()
  expect flock.challenge(1, 0, false, ramp_step) == :lost
  expect not flock.befriend(0, 1) and flock.fears(1, 0)
}

test "a friend who is met again is the last to be forgotten" {
  var flock = small_flock()
  distract(edit flock, 1)
  flock.befriend(1, 2)
  flock.befriend(1, 11)
  expect flock.memories.of[1].map(known => known.hen) == [11, 2, 7, 6, 5, 4]
}
