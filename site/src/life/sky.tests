import shading { vec2 }
import ../rules/spots
import ./helpers { add_rail, add_ramp, barn_at_bedtime, run_for }
import ./barn { Barn, tick_seconds }
import ./evening

// The sun runs free for so many ticks, and is then held for so many.
data Pause { after: Int, ticks: Int } where 5 <= after <= 40 and 0 <= ticks <= 40

fn pass_tick(edit sky: Sky, edit barn: Barn) {
  sky.advance(tick_seconds)
  barn.dusk = sky.dusk
  evening.tick(edit barn)
}

fn now(barn: Barn) -> F64 { F64(barn.time()) * 1000 }

test "Morning brings every hen down, however the sun is held and let go" (pauses: List<Pause>) {
  set_time_limit(5m)
  var barn = barn_at_bedtime(60), sky = Sky(dark)
  add_rail(edit barn, 10, 84, 40)
  add_ramp(edit barn, vec2(0, 5), vec2(0, -20))
  run_for(edit barn, 30)
  expect barn.flock.roost.spot_of.any(spots.is_perch)

  // The sunrise and the day take thirteen seconds, besides the pauses.
  sky.rise(now(barn))
  var ticks_left = 13 * 8
  for pause in pauses {
    if pause.after > ticks_left { break }
    for _ in 0..pause.after { pass_tick(edit sky, edit barn) }
    ticks_left -= pause.after
    sky.hold_or_release(now(barn))
    for _ in 0..pause.ticks { pass_tick(edit sky, edit barn) }
    sky.hold_or_release(now(barn))
  }

  for _ in 0..ticks_left { pass_tick(edit sky, edit barn) }
  expect sky.dusk == 0 and barn.flock.roost.spot_of.all(spots.is_floor)
  for _ in 0..8 { pass_tick(edit sky, edit barn) }
  expect sky.dusk > 0
}
