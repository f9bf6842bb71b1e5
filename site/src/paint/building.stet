// The barn itself, cut open like a doll's house: its shell, its back wall and its floor.
import shading {
  Rgb, Vec2, abs, direction, floor, fract, mix, modulo, noise, rgb, smoothstep, vec2,
}
import ../life/layout
import ./light { Light }
import ./outdoors
import ./shapes { coverage, disc, ellipse, stroke, taper }

const barn_red = rgb(0.33, 0.035, 0.022)
const trim_white = rgb(0.78, 0.72, 0.6)
const slate = rgb(0.035, 0.03, 0.04)
const oak = rgb(0.085, 0.043, 0.02)

// Everything that's behind the rails and the hens.
pub fn color(at: Vec2, light: Light) -> Rgb {
  beyond_floor =
    max(abs(at.x) - (layout.wall_x + 2) * layout.scale_at(at.y), at.y - layout.floor_depth - 2.5)
  if at.y > 0 and beyond_floor < 0 { return straw(at, beyond_floor, light) * light.falling_on(at) }
  outside = layout.outside_barn(at)
  if at.y > 0 or outside > 0 {
    return with_shell(outdoors.color(at, light), at, outside, light)
  }

  opening = layout.outside_openings(at)
  frame = trim_white * 0.4 * light.falling_on(at)
  if opening < 0 {
    beyond = with_glazing_bars(outdoors.color(at, light), at, light)
    return beyond.mix(frame, coverage(-opening - light.pixel / 2, light.pixel))
  }

  (back_wall(at, outside, light) * light.falling_on(at))
    .mix(frame, coverage(opening - 0.9, light.pixel))
    .mix(trim_white * light.hour.ambient, coverage(-outside - light.pixel / 2, light.pixel))
}

fn with_shell(behind: Rgb, at: Vec2, outside: F32, light: Light) -> Rgb {
  lit = light.hour.ambient + light.hour.sunshine * smoothstep(-60, 110, at.x) * 0.6
  standing = coverage(at.y - 0.5, light.pixel)
  roof = coverage(max(outside - 5.4, at.y - layout.eaves.y - 2), light.pixel)
  behind
    .mix(slate * lit, max(roof, coverage(weathervane(at - layout.ridge), light.pixel)))
    .mix(barn_red * lit, coverage(outside - 3.6, light.pixel) * standing)
    .mix(trim_white * lit, coverage(outside - 0.8, light.pixel) * standing)
}

// An iron hen on a pole.
fn weathervane(at: Vec2) -> F32 {
  pole = min(
    stroke(at, vec2(0, -4), vec2(0, -10), 0.18),
    stroke(at, vec2(-2.6, -7.6), vec2(2.6, -7.6), 0.14),
  )
  tail = taper(at, vec2(-0.7, -10.2), vec2(-1.7, -11.7), 0.7, 0.35)
  neck = taper(at, vec2(0.7, -10.3), vec2(1.3, -11.7), 0.65, 0.38)
  beak = taper(at, vec2(1.4, -11.7), vec2(2.1, -11.6), 0.2, 0.02)
  min(min(pole, ellipse(at, vec2(0, -9.9), vec2(1.4, 1))), min(tail, min(neck, beak)))
}

fn with_glazing_bars(behind: Rgb, at: Vec2, light: Light) -> Rgb {
  from_center = at - layout.window_center
  turned = from_center.rotate(direction(0.785)).abs()
  spokes = min(min(abs(from_center.x), abs(from_center.y)), min(turned.x, turned.y))
  hub = disc(at, layout.window_center, 3)
  bars = max(min(max(spokes, -hub), abs(hub)) - 0.2, from_center.length() - layout.window_radius)
  behind.mix(oak * light.hour.ambient, coverage(bars, light.pixel))
}

// Dark boards, behind a frame of posts and braces.
fn back_wall(at: Vec2, outside: F32, light: Light) -> Rgb {
  board = floor(at.x / 3)
  tone = 0.7 + noise(vec2(board * 7.3, at.y * 0.03)) * 0.45 + noise(at * vec2(3, 0.12)) * 0.25
  seam = coverage(abs(fract(at.x / 3 + 0.5) - 0.5) * 3 - 0.06, light.pixel)
  boards = rgb(0.04, 0.021, 0.014) * (tone * (1 - seam * 0.6))

  in_bay = vec2(abs(modulo(at.x, 42) - 21), modulo(at.y, 32))
  timber =
    min(min(in_bay.x - 1.1, abs(in_bay.y - 8) - 0.9), stroke(in_bay, vec2(0, 19), vec2(11, 8), 0.6))
  framed = (boards * mix(0.55, 1, smoothstep(0, 2, timber))).mix(
    oak * (0.55 + noise(at * 0.6) * 0.2),
    coverage(timber, light.pixel),
  )
  framed * mix(0.4, 1, smoothstep(0, -9, outside))
}

fn straw(at: Vec2, beyond_floor: F32, light: Light) -> Rgb {
  stalks = max(
    noise(at.rotate(direction(0.3)) * vec2(0.9, 8)),
    noise(at.rotate(direction(-0.35)) * vec2(0.8, 7) + 40),
  )
  nearness = smoothstep(0.5, 0.1, light.pixel)
  depth =
    noise(at * vec2(0.09, 0.3)) * 0.35 + mix(0.25, smoothstep(0.6, 0.9, stalks) * 0.65, nearness)
  litter =
    rgb(0.09, 0.05, 0.018).mix(rgb(0.33, 0.21, 0.06), depth) * mix(0.45, 1, smoothstep(0, 7, at.y))
  litter.mix(oak, coverage(-1.2 - beyond_floor, light.pixel))
}
