// How many hens each way up carries.
import shading { vec2 }
import ./helpers { add_rail, add_ramp, run_evening }
import ./tally { Tally }

fn perched_by_dark(take barn: Barn) -> Int {
  run_evening(edit barn, _ => {})
  Tally.of(barn).perched
}

test "one ramp through a narrow block seats as many in an evening as through a wide one" {
  set_time_limit(10m)
  (rails, width, top_y, fewest) =
    each((30, 40, -75, 1190), (40, 40, -89, 1300), (40, 52, -89, 1300), (40, 54, -89, 1300))
  var barn = Barn(each(0..5))
  for tier in 20..20 + rails { add_rail(edit barn, tier, 104 - width / 2, width) }
  add_ramp(edit barn, vec2(0, 5), vec2(0, F32(top_y)))
  expect perched_by_dark(barn) >= fewest
}
