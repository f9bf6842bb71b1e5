// How many hens each way up carries.
import random
import shading { vec2 }
import ./barn { Barn }
import ./helpers { add_rail, add_ramp, run_evening, run_for }
import ./tally { Tally }

fn perched_by_dark(take barn: Barn) -> Int {
  run_evening(edit barn, _ => {})
  Tally.of(barn).perched
}

test "one ramp through a narrow block seats as many in an evening as through a wide one" {
  set_time_limit(10m)
  (rails, width, top_y, fewest) =
    each((30, 40, -75, 1190), (40, 40, -89, 1300), (40, 52, -89, 1300), (40, 54, -89, 1300))
  var barn = Barn(each(0..5))
  for tier in 20..20 + rails { add_rail(edit barn, tier, 104 - width / 2, width) }
  add_ramp(edit barn, vec2(0, 5), vec2(0, F32(top_y)))
  expect perched_by_dark(barn) >= fewest
}

// In tenths of a hen a second, once the file has got going.
fn rate_of(take barn: Barn) -> Int {
  run_for(edit barn, 35)
  before = Tally.of(barn).perched
  run_for(edit barn, 40)
  (Tally.of(barn).perched - before) / 4
}

test "a ramp carries about eight hens a second, at any slant and to a roost of any width" (
  seed: u16,
) {
  set_time_limit(20m)
  var barn = Barn(seed, hen_count: 4000, dusk: 0.6), rng = random.new(seed)
  width = rng.between(18, 100)
  for tier in 8..64 { add_rail(edit barn, tier, 104 - width / 2, width) }
  foot = vec2(F32(rng.between(-90, 90)), F32(rng.between(1, 25)))
  add_ramp(edit barn, foot, vec2(0, F32(rng.between(-95, -15))))
  expect 70 <= rate_of(barn) <= 95
}

test "a ladder of single perches fills five rails, from any of the three lowest heights" {
  set_time_limit(10m)
  (lowest, fewest) = each((2, 450), (1, 450), (0, 512))
  var barn = Barn(each(0..5))
  for tier in 12..17 { add_rail(edit barn, tier, 54, 100) }
  for tier in lowest..12 { add_rail(edit barn, tier, 104, 1) }
  expect perched_by_dark(barn) >= fewest
}

test "a ladder carries about three hens a second, wherever it begins and whatever its rungs" (
  seed: u16,
) {
  set_time_limit(20m)
  var barn = Barn(seed, hen_count: 4000, dusk: 0.6), rng = random.new(seed)
  var tier = rng.below(3)
  column = rng.between(30, 177)
  while tier < 12 {
    add_rail(edit barn, tier, column, 1)
    tier += rng.between(1, 2)
  }

  for above in tier..tier + 8 { add_rail(edit barn, above, column - 25, 50) }
  expect 25 <= rate_of(barn) <= 40
}

test "a ramp carries about eight hens a second, however far they then go along one rail" (
  seed: u16,
) {
  set_time_limit(20m)
  var barn = Barn(seed, hen_count: 4000, dusk: 0.6), rng = random.new(seed)
  length = rng.between(10, 110)
  add_ramp(edit barn, vec2(-80, 5), vec2(-80, -33))
  add_rail(edit barn, 20, 24, length)
  for tier in 12..32 { add_rail(edit barn, tier, 24 + length, 50) }
  expect 70 <= rate_of(barn) <= 95
}
