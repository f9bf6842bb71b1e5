// The sky and the fields around the barn.
import shading { Rgb, Vec2, exp, floor, fract, mix, noise, random, rgb, sin, smoothstep, vec2 }
import ./light { Light }
import ./shapes { coverage, disc }

pub fn color(at: Vec2, light: Light) -> Rgb {
  mountains = -10 - noise(vec2(at.x * 0.03, 3.5)) * 8 - noise(vec2(at.x * 0.13, 5.5)) * 2
  downs = -6.5 - noise(vec2(at.x * 0.045, 14.5)) * 6
  hedges = -3 - noise(vec2(at.x * 0.04, 9.5)) * 2 - noise(vec2(at.x * 0.6, 1.5)).powi(2) * 2.4
  daylight =
    light.hour.ambient * light.hour.ambient * (1 - light.night * 0.55) + light.hour.sunshine * 0.35
  haze = light.hour.horizon
  sky(at, light)
    .mix((rgb(0.1, 0.2, 0.55) * daylight).mix(haze, 0.14), coverage(mountains - at.y, light.pixel))
    .mix((rgb(0.08, 0.2, 0.12) * daylight).mix(haze, 0.05), coverage(downs - at.y, light.pixel))
    .mix(rgb(0.03, 0.075, 0.03) * daylight, coverage(hedges - at.y, light.pixel))
    .mix(grass(at) * daylight, coverage(-2.5 - at.y, light.pixel))
}

fn grass(at: Vec2) -> Rgb {
  swathes = noise(at * vec2(0.05, 0.4)) * 0.7 + noise(at * vec2(2.2, 0.9)) * 0.3
  rgb(0.06, 0.12, 0.025).mix(rgb(0.2, 0.22, 0.04), swathes) * mix(1, 0.3, smoothstep(0, 55, at.y))
}

fn sky(at: Vec2, light: Light) -> Rgb {
  from_sun = (at - light.sun_at).length()
  lowness = smoothstep(-135, -5, at.y).powi(2) * mix(0.6, 1, smoothstep(-140, 140, at.x))
  glare = light.hour.sunshine * (exp(from_sun * -0.035) * 0.55 + exp(from_sun * -0.16) * 1.2)
  clear = light.hour.zenith.mix(light.hour.horizon, lowness) + stars(at, light) + moon(at, light)
  cloud_color = light.hour.horizon * 0.55 + light.hour.sunshine * 0.3 + light.hour.zenith * 0.4
  (clear.mix(cloud_color, clouds(at, light.time)) + glare).mix(
    rgb(1.6, 0.5, 0.2) + light.hour.sunshine * 1.1,
    coverage(from_sun - 6.5, light.pixel + 0.3),
  )
}

fn clouds(at: Vec2, time: F32) -> F32 {
  drifted = at + vec2(time * 0.5, 0)
  thickness = noise(drifted * vec2(0.016, 0.11)) * 0.7 + noise(drifted * vec2(0.07, 0.32)) * 0.3
  smoothstep(0.56, 0.82, thickness) * 0.7
}

fn stars(at: Vec2, light: Light) -> Rgb {
  cell = (at / 5).map(floor)
  seed = (cell.x * 3 + cell.y * 3000).to_int_clamped(-1_000_000, 1_000_000)
  center = vec2(random(seed), random(seed + 1)) * 3.4 + 0.8
  brightness = random(seed + 2).powi(5) * (0.8 + sin(light.time * 1.5 + center.x * 40) * 0.2)
  rgb(0.9, 0.95, 1.2) * (
    coverage(disc((at / 5).map(fract) * 5, center, 0.16), light.pixel) * brightness * light.night
  )
}

// A crescent, which rises in the east as the sun goes down.
fn moon(at: Vec2, light: Light) -> Rgb {
  center = vec2(-126, mix(-30, -78, smoothstep(0.6, 1.05, light.dusk)))
  crescent = max(disc(at, center, 5), -disc(at, center + vec2(-2.2, -1.2), 4.6))
  glow = exp((at - center).length() * -0.09) * 0.06
  rgb(0.85, 0.9, 1) * ((coverage(crescent, light.pixel) + glow) * light.night)
}
