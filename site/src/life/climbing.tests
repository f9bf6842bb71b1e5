import shading { vec2 }
import ./helpers { add_rail, add_ramp, barn_at_bedtime, run_for }
import ./tally { Tally }

// Seven rails of 20 perches, which are drawn from x = -10 to 10, with an upright ramp at `x`.
fn seated_in_patch(x: F32) -> Int {
  var barn = barn_at_bedtime(spots.flock_size)
  for tier in 15..22 { add_rail(edit barn, tier, 94, 20) }
  add_ramp(edit barn, vec2(x, 5), vec2(x, -38))
  run_for(edit barn, 60)
  Tally.of(barn).perched
}

test "a ramp that misses a patch of rails by two and a half widths fills it in a minute" {
  set_time_limit(5m)
  expect seated_in_patch(each(-12.5, 12.5)) >= 125
}

test "a ramp that misses it by eight widths seats nobody" {
  set_time_limit(5m)
  expect seated_in_patch(each(-18, 18)) == 0
}
