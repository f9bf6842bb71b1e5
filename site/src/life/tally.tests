import shading { vec2 }
import ./helpers { add_rail, add_ramp, barn_at_bedtime, seat }

test "each hen is counted once, where she is" {
  var barn = barn_at_bedtime(10)
  add_rail(edit barn, 5, 10, 7)
  add_ramp(edit barn, vec2(0, 5), vec2(20, -20))
  for hen in 0..4 { seat(edit barn, hen, 10 + hen, 5) }
  expect barn.go(4, spots.on_ramp(0, 3))
  barn.befriend(0, 1)
  barn.befriend(0, 3)
  expect Tally.of(barn)
    == Tally { perches: 7, out_of_reach: 7, perched: 4, beside_friend: 2, climbing: 1, on_floor: 5 }
}

test "perches that are out of reach are counted, whether they're taken or empty" {
  var barn = barn_at_bedtime(2)
  add_rail(edit barn, 2, 10, 3)
  add_rail(edit barn, 10, 100, 8)
  add_ramp(edit barn, vec2(0, 5), vec2(0, -20))
  seat(edit barn, 0, 100, 10)
  expect Tally.of(barn).out_of_reach == 0

  barn.remove_ramp(0)
  expect Tally.of(barn) == Tally { perches: 11, out_of_reach: 8, perched: 1, on_floor: 1 }
}
