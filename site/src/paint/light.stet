// The light at one moment. Everything in the barn is colored by it, which makes it one place.
import shading { Rgb, Rgba, Vec2, exp, noise, rgb, sin, smoothstep, vec2 }
import ../life/dusk { sun_position }
import ./shapes { coverage, disc, ellipse, stroke }

pub const lanterns: [Vec2; _] = [
  vec2(-78, -9), vec2(78, -9), vec2(-47, -62), vec2(47, -62), vec2(0, -107),
]

const flame = rgb(1, 0.58, 0.22)

// The colors of one time of day. `ambient` is the light that reaches everything.
pub data Hour { sunshine: Rgb, ambient: Rgb, zenith: Rgb, horizon: Rgb }

const afternoon = Hour {
  sunshine: rgb(0.75, 0.64, 0.42),
  ambient: rgb(0.74, 0.7, 0.64),
  zenith: rgb(0.1, 0.3, 0.6),
  horizon: rgb(0.95, 0.8, 0.5),
}

const golden = Hour {
  sunshine: rgb(1.05, 0.56, 0.18),
  ambient: rgb(0.72, 0.64, 0.58),
  zenith: rgb(0.09, 0.17, 0.4),
  horizon: rgb(1.1, 0.52, 0.16),
}

const sunset = Hour {
  sunshine: rgb(0.8, 0.2, 0.08),
  ambient: rgb(0.54, 0.45, 0.52),
  zenith: rgb(0.05, 0.045, 0.18),
  horizon: rgb(0.85, 0.17, 0.1),
}

const moonlit = Hour {
  sunshine: rgb(0, 0, 0),
  ambient: rgb(0.2, 0.24, 0.38),
  zenith: rgb(0.003, 0.006, 0.025),
  horizon: rgb(0.02, 0.035, 0.09),
}

fn Hour.mix(self, later: Hour, amount: F32) -> Hour {
  Hour {
    sunshine: @sunshine.mix(later.sunshine, amount),
    ambient: @ambient.mix(later.ambient, amount),
    zenith: @zenith.mix(later.zenith, amount),
    horizon: @horizon.mix(later.horizon, amount),
  }
}

// `night` runs from 0 to 1, and `pixel` is the size of one of the screen's, in the barn's units.
pub data Light { time: F32, dusk: F32, night: F32, pixel: F32, sun_at: Vec2, hour: Hour }

pub fn Light.new(time: F32, dusk: F32, pixel: F32) -> Light {
  hour = afternoon
    .mix(golden, smoothstep(0, 0.4, dusk))
    .mix(sunset, smoothstep(0.45, 0.78, dusk))
    .mix(moonlit, smoothstep(0.76, 1, dusk))
  Light { time, dusk, night: smoothstep(0.74, 0.98, dusk), pixel, sun_at: sun_position(dusk), hour }
}

// The sun comes in between the boards of the west wall, in shafts that swing up as it sinks.
pub fn Light.shafts(self, at: Vec2) -> Rgb {
  away = at - (@sun_at * vec2(1, 1.5) + vec2(70, 10))
  slope = away.y / max(-away.x, 20)
  gaps = noise(vec2(slope * 24 + @dusk * 9, 0.5)) * 0.75
    + noise(vec2(slope * 70 + @dusk * 31, 7.5)) * 0.25
  @hour.sunshine * (smoothstep(0.38, 0.72, gaps) * exp((at.x - 110) * 0.005))
}

pub fn Light.lamplight(self, at: Vec2) -> Rgb {
  var sum: F32 = 0
  for lantern in lanterns {
    flicker = 1 + sin(@time * 5 + lantern.x) * sin(@time * 1.7 + lantern.y) * 0.05
    sum += flicker / (1 + (at - lantern).length_squared() * 0.0016).powi(2)
  }

  flame * (sum * @night * 1.05)
}

// All the light that falls on something inside the barn.
pub fn Light.falling_on(self, at: Vec2) -> Rgb {
  @hour.ambient + @shafts(at) * 0.7 + @lamplight(at)
}

// A lantern and its halo, premultiplied. `at` is measured from its flame.
pub fn Light.lantern_color(self, at: Vec2) -> Rgba {
  glass = coverage(ellipse(at, vec2(0, 0), vec2(0.75, 1)), @pixel)
  caps = min(
    stroke(at, vec2(-0.5, -1), vec2(0.5, -1), 0.28),
    stroke(at, vec2(-0.65, 1.05), vec2(0.65, 1.05), 0.22),
  )
  iron = coverage(min(caps, disc(at, vec2(0, -1.6), 0.5).abs() - 0.08), @pixel)
  halo = flame * (@night * 0.9 * smoothstep(9, 0, at.length()).powi(5))
  wick = smoothstep(0.55, 0.1, (at * vec2(1.5, 0.8)).length())
  glow = (flame * (0.14 + wick * 0.8)).mix(flame * (3.2 - at.length() * 2), @night)
  halo.with_alpha(0).mix(glow.opaque(), glass).mix(rgb(0.03, 0.02, 0.015).opaque(), iron)
}
