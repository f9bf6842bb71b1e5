import shading { vec2 }
import ./carpentry { Stroke }
import ./dusk
import ./feeding
import ./helpers { add_rail, add_ramp, barn_at_bedtime, run_for, seat }
import ./plans
import ./tally { Tally }

test "a patch that's sawn in the dark comes back empty, and nothing else changes" {
  set_time_limit(5m)
  var barn = Barn(2, dusk: 0.6)
  plans.build(edit barn, :great_roost)
  run_for(edit barn, 40)
  barn.dusk = dusk.dark
  expect feeding.scatter(edit barn, vec2(0, 10))
  at_dark = barn

  carpentry.saw_rails(edit barn, Stroke { from: vec2(-30, -95), to: vec2(-20, -95), radius: 5 })
  sawn = Blueprint.of(barn)
  Blueprint.of(at_dark).restore(edit barn)
  run_for(edit barn, 2)

  expect Tally.of(barn).perches == 9866 and Tally.of(barn).perched < Tally.of(at_dark).perched - 50
  for hen, spot in at_dark.flock.roost.spot_of {
    if spots.is_perch(spot) and not sawn.has_perch[spot] {
      expect barn.flock.is_free(spot) and spots.is_floor(barn.flock.spot_of(hen))
    } else {
      expect barn.flock.spot_of(hen) == spot and barn.hens[hen] == at_dark.hens[hen]
    }
  }

  expect barn.flock.memories == at_dark.flock.memories and barn.grain == at_dark.grain
  expect barn.dusk == dusk.dark and barn.contests == at_dark.contests
}

test "hens fall from the timber that goes, and not from a ramp that's drawn just like it" {
  var barn = barn_at_bedtime(4)
  add_rail(edit barn, 10, 100, 1)
  add_ramp(edit barn, vec2(0, 5), vec2(0, -30))
  earlier = Blueprint.of(barn)
  add_rail(edit barn, 10, 101, 1)
  add_ramp(edit barn, vec2(0, 5), vec2(0, -30))
  for k in 0..2 {
    seat(edit barn, k, 100 + k, 10)
    expect barn.go(k + 2, spots.on_ramp(k, 20))
  }

  earlier.restore(edit barn)
  expect barn.flock.roost.spot_of.map(spots.is_floor) == [false, true, false, true]
}

test "a hen isn't carried over to another ramp that had the same number" {
  var barn = barn_at_bedtime(1)
  plans.build(edit barn, :great_roost)
  earlier = Blueprint.of(barn)
  plans.build(edit barn, :rainbow)
  expect barn.go(0, spots.on_ramp(3, 20))
  earlier.restore(edit barn)
  expect Blueprint.of(barn) == earlier and spots.is_floor(barn.flock.spot_of(0))
}
