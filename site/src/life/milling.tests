import shading { vec2 }
import ./helpers { add_rail, add_ramp, barn_at_bedtime, run_for, seat }
import ./plans
import ./tally { Tally }

// Hen 0 stands midway between two ramps that lead to the same empty rail.
fn between_two_ramps() -> Barn {
  var barn = barn_at_bedtime(1)
  add_rail(edit barn, 20, 70, 68)
  for x in [-10, 10] { add_ramp(edit barn, vec2(F32(x), 5), vec2(F32(x), -33)) }
  barn.hens[0].motion = Motion.standing(vec2(0, 20))
  barn
}

test "a hen takes the ramp that her own kind are on" {
  number = each(0, 1)
  var barn = between_two_ramps()
  barn.surveys[number].tail[Int(barn.hens[0].plumage)] = 20
  expect chosen_queue(barn, 0) == Queue.ramp(number)
}

test "a hen avoids a long queue" {
  number = each(0, 1)
  var barn = between_two_ramps()
  barn.surveys[number].crowd = 200
  expect chosen_queue(barn, 0) == Queue.ramp(1 - number)
}

test "when every perch is taken, hens on the floor go up to fight for one" {
  var barn = barn_at_bedtime(120)
  add_rail(edit barn, 20, 94, 20)
  for hen in 0..20 { seat(edit barn, hen, 94 + hen, 20) }
  add_ramp(edit barn, vec2(0, 5), vec2(0, -33))
  run_for(edit barn, 90)
  expect barn.flock.roost.spot_of[20..].any(spots.is_perch) and barn.contests > 0
}

test "hens on the floor make friends, but only with their own kind" {
  var barn = Barn(1, hen_count: 2000)
  run_for(edit barn, 20)
  memories = barn.flock.memories.of
  expect memories.count(known => not known.is_empty()) > 500
  for hen in 0..2000 {
    expect memories[hen].all(known => known.bond == :friend and barn.are_alike(hen, known.hen))
  }
}

test "nobody leaves the floor with the sun held at 96, and they stream up at 95" {
  set_time_limit(5m)
  var barn = Barn(1, dusk: dusk.from_percent(96))
  plans.build(edit barn, :great_roost)
  for _ in 0..60 {
    run_for(edit barn, 1)
    expect Tally.of(barn).on_floor == 10_000
  }

  barn.dusk = dusk.from_percent(95)
  run_for(edit barn, 30)
  expect Tally.of(barn).climbing + Tally.of(barn).perched > 2500
}
