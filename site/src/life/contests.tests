import ./climbing
import ./evening
import ./helpers { add_rail, add_ramp, barn_at_bedtime, seat }

// Hens 1 to 600 fill thirty rails beside a steep ramp, and hen 0 is at the top of it.
fn full_roost() -> Barn {
  var barn = barn_at_bedtime(601)
  add_ramp(edit barn, vec2(-2, 5), vec2(2, -60))
  for tier in 10..40 { add_rail(edit barn, tier, 94, 20) }
  for k in 0..600 { seat(edit barn, k + 1, 94 + k % 20, 10 + k / 20) }
  expect barn.go(0, spots.on_ramp(0, barn.ramp(0).steps - 1))
  barn.ticks += 100
  barn
}

test "a displaced hen tumbles to a ramp lower down, and her neighbors flinch in turn" {
  var barn = full_roost()
  barn.hens[0].pluck = 1_000_000
  perch = barn.position_of(590)
  expect hold(edit barn, 0, 590) == :won
  expect spots.place_of(barn.flock.spot_of(590)) is :ramp(0, _)
  expect 5 < barn.position_of(590).y - perch.y < 8
  expect barn.hens[590].motion.from == perch and barn.hens[590].motion.to == barn.position_of(590)
  expect barn.time() < barn.hens[591].ruffled_at < barn.hens[592].ruffled_at
  expect barn.contests == 1 and barn.falls.size == 1
}

test "one ambitious hen starts a ripple, which ends with one hen on the floor" {
  var barn = full_roost()
  barn.hens[0].mood = :ambitious

  // Only the ramp is run, so that no quarrel between neighbors starts a second ripple.
  for _ in 0..200 {
    barn.ticks += 1
    climbing.tick(edit barn, 0)
  }

  expect barn.longest_ripple >= 3 and barn.falls.size == barn.longest_ripple
  for k in 1..barn.falls.size {
    expect barn.falls[k].winner == barn.falls[k - 1].loser
    expect barn.falls[k].motion.from.y > barn.falls[k - 1].motion.from.y
  }

  expect barn.flock.roost.spot_of.count(spots.is_floor) == 1
}

test "a hen picks no fight with a friend, or with one who has beaten her" {
  is_friend = each(true, false)
  var barn = barn_at_bedtime(2)
  add_rail(edit barn, 10, 100, 1)
  add_ramp(edit barn, vec2(-3, 5), vec2(-3, -20))
  seat(edit barn, 1, 100, 10)
  barn.ticks += 100
  if is_friend { barn.befriend(0, 1) } else { _ = barn.challenge(0, 1, false, 0) }
  for _ in 0..200 {
    expect not pick_fight(edit barn, 0, Perch { column: 100, tier: 10 })
  }
}

test "a lost contest is counted, but not one that she then dares not try" {
  var barn = full_roost()
  barn.hens[590].pluck = 1_000_000
  expect hold(edit barn, 0, 590) == :lost and barn.hens[0].motion.gait == :lunge
  expect barn.contests == 1 and barn.falls.is_empty()

  barn.hens[0].motion = Motion.standing(barn.position_of(0))
  expect hold(edit barn, 0, 590) == :dares_not and barn.hens[0].motion.gait != :lunge
  expect barn.contests == 1
}

test "against a stranger who is three times as strong, a hen wins one fight in four" {
  var barn = barn_at_bedtime(2000)
  var wins = 0
  for hen in 0..1000 {
    barn.hens[hen].pluck = 0
    barn.hens[hen + 1000].pluck = 1
    if hold(edit barn, hen, hen + 1000) == :won { wins += 1 }
  }

  expect 200 < wins < 300
}

test "no displaced hen lands on a stray ramp, and nobody else gets onto it" {
  set_time_limit(10m)
  var barn = barn_at_bedtime(spots.flock_size)
  for tier in 22..29 { add_rail(edit barn, tier, 94, 20) }
  add_ramp(edit barn, vec2(0, 5), vec2(0, -45))
  add_ramp(edit barn, vec2(16, -20), vec2(16, -40))
  expect barn.reach.is_cut_off(spots.on_ramp(1, 0)) and barn.reach.cut_off_perches().is_empty()
  while barn.contests < 100 and barn.time() < 300 {
    evening.tick(edit barn)
    expect barn.flock.roost.spot_of.all(spot => spots.place_of(spot) is not :ramp(1, _))
  }

  expect barn.contests >= 100
}

test "a hen who loses a cut-off perch lands on a ramp within reach, or else on the floor" {
  has_near_ramp = each(true, false)
  var barn = barn_at_bedtime(2)
  add_rail(edit barn, 20, 103, 2)
  add_ramp(edit barn, vec2(0, -15), vec2(0, -33))
  if has_near_ramp { add_ramp(edit barn, vec2(8, 5), vec2(8, -33)) }
  for hen in 0..2 { seat(edit barn, hen, 103 + hen, 20) }
  barn.hens[0].pluck = 1_000_000
  expect hold(edit barn, 0, 1) == :won and barn.is_cut_off(0)
  landed = barn.flock.spot_of(1)
  expect if has_near_ramp { spots.place_of(landed) is :ramp(1, _) } else { spots.is_floor(landed) }
}
