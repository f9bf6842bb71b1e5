import shading { vec2 }
import ./carpentry
import ./helpers {
  add_rail, add_ramp, barn_at_bedtime, count_on_tier, run_evening, run_for, run_until_dark, seat,
}
import ./plans { Plan }
import ./tally { Tally }

test "hens file up a ramp, and fill the high rail before the low one" {
  var barn = barn_at_bedtime(40)
  add_rail(edit barn, 30, 90, 30)
  add_rail(edit barn, 10, 90, 30)
  add_ramp(edit barn, vec2(-10, 5), vec2(5, -48))

  // This stops once everyone is seated, since a later quarrel may leave a gap on the high rail.
  while Tally.of(barn).perched < 40 and barn.time() < 90 { tick(edit barn) }
  expect count_on_tier(barn, 30) == 30 and count_on_tier(barn, 10) == 10
}

test "hens change to a second ramp that begins beside the first" {
  var barn = barn_at_bedtime(20)
  add_rail(edit barn, 40, 90, 30)
  add_ramp(edit barn, vec2(0, 5), vec2(30, -30))
  add_ramp(edit barn, vec2(31, -29), vec2(0, -61))
  run_for(edit barn, 90)
  expect count_on_tier(barn, 40) == 20
}

test "hens don't turn off to a far ramp that's put up in the dark, after the near one is sawn" {
  var barn = barn_at_bedtime(200)
  for tier in 38..42 { add_rail(edit barn, tier, 80, 60) }
  add_ramp(edit barn, vec2(0, 5), vec2(30, -30))
  add_ramp(edit barn, vec2(31, -29), vec2(0, -61))
  run_for(edit barn, 20)

  barn.dusk = dusk.dark
  expect carpentry.remove_ramp_near(edit barn, vec2(0, -61), 2)
  add_ramp(edit barn, vec2(-80, -70), vec2(-60, -90))
  run_for(edit barn, 5)
  barn.dusk = 0.6
  run_for(edit barn, 1)
  expect barn.flock.roost.spot_of.all(spot => spots.place_of(spot) is not :ramp(1, _))
}

test "nobody reaches a high rail that has no ramp" {
  var barn = barn_at_bedtime(20)
  add_rail(edit barn, 30, 90, 30)
  run_for(edit barn, 30)
  expect barn.flock.roost.spot_of.all(spots.is_floor)
}

test "nobody goes to bed in the afternoon" {
  var barn = Barn(1, hen_count: 200, dusk: 0)
  add_rail(edit barn, 10, 90, 30)
  add_ramp(edit barn, vec2(-10, 5), vec2(5, -20))
  run_for(edit barn, 20)
  expect barn.flock.roost.spot_of.all(spots.is_floor)
}

test "memories last through the night, the morning and a rebuilt barn" {
  var barn = barn_at_bedtime(3)
  add_rail(edit barn, 30, 90, 3)

  // Each hen has fought both of the others, so there's no friend left to make.
  for hen in 0..3 {
    seat(edit barn, hen, 90 + hen, 30)
    expect barn.challenge(hen, (hen + 1) % 3, false, 0) == :lost
  }

  at_dark = barn.flock.memories
  for hour in [dusk.dark, 0] {
    barn.dusk = hour
    run_for(edit barn, 20)
    expect barn.flock.memories == at_dark
  }

  expect barn.flock.roost.spot_of.all(spots.is_floor)
  plans.build(edit barn, :rainbow)
  expect barn.flock.memories == at_dark and barn.flock.fears(0, 1)
}

test "a whole evening seats nine hens in ten, mostly beside friends, and then holds still" {
  set_time_limit(3m)
  var barn = Barn(7, dusk: 0.1)
  plans.build(edit barn, :great_roost)
  run_until_dark(edit barn, _ => {})
  tally = Tally.of(barn)
  expect tally.perched > 9000 and tally.beside_friend > 6000
  expect tally.climbing < 30
  expect tally.contests > 1000 and tally.longest_ripple >= 8

  at_dark = barn.flock
  run_for(edit barn, 5)
  expect barn.flock == at_dark and barn.falls.is_empty()
}

test "each ready-made roost is nearly full by dark, in an evening as long as the page's" {
  set_time_limit(10m)
  plan = each(Plan.great_roost, Plan.diamonds, Plan.rainbow)
  var barn = Barn(each(11..16))
  plans.build(edit barn, plan)
  run_evening(edit barn, _ => {})
  tally = Tally.of(barn)
  expect tally.perched * 100 >= tally.perches * 98 and tally.beside_friend * 10 >= tally.perched * 7
  expect tally.longest_ripple >= 8
}
