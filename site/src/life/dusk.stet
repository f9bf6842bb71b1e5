// How far the evening has gone, from 0 in the late afternoon to 1 when it's dark.
import shading { Vec2, mix, smoothstep, vec2 }

pub const sunset: F32 = 0.8

// After this, there isn't light enough to start up a ramp.
pub const last_call: F32 = 0.955
pub const dark: F32 = 1

// Left alone, the sun takes this long to bring the dark.
pub const evening_seconds: F32 = 215

const sun_x: F32 = 128
const highest_sun_y: F32 = -104
const horizon_y: F32 = -12
const sun_reach: F32 = 11

pub fn sun_position(dusk: F32) -> Vec2 { vec2(sun_x, mix(highest_sun_y, horizon_y, dusk / sunset)) }

pub fn with_sun_at(y: F32) -> F32 { (y - highest_sun_y) / (horizon_y - highest_sun_y) * sunset }

// Whether a press here takes hold of the sun. Whatever has sunk behind the hills is out of reach.
pub fn grabs_sun(at: Vec2, dusk: F32) -> Bool {
  at.y < horizon_y and (at - sun_position(dusk)).length() < sun_reach
}

// How likely a perched hen is to let a chance go by, from 0 to 1.
pub fn drowsiness(dusk: F32) -> F32 { smoothstep(sunset, dark, dusk) }

pub fn from_percent(percent: Int) -> F32 { F32(percent) / 100 }

// The last whole percent that the evening has reached. Just multiplying would turn 0.53 into 52.
pub fn to_percent(dusk: F32) -> Int {
  nearest = (dusk * 100).round().to_int_clamped(0, 100)
  if from_percent(nearest) > dusk { nearest - 1 } else { nearest }
}

expect to_percent(from_percent(53)) == 53 and to_percent(0.999) == 99

pub fn name(dusk: F32) -> Str {
  if dusk >= dark { return "Dark" }
  if dusk >= sunset { return "Twilight" }
  if dusk >= 0.55 { return "Sunset" }
  if dusk >= 0.1 { "Golden hour" } else { "Afternoon" }
}

expect name(0.99) == "Twilight" and name(1) == "Dark"
