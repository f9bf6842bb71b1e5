// How a hen looks. She's drawn facing right, with her feet at the origin.
import shading { Rgb, Rgba, Vec2, abs, direction, fract, mix, noise, rgb, sin, smoothstep, vec2 }
import ../life/hen { Plumage }
import ./shapes { coverage, disc, ellipse, melt, stroke, taper }

const comb_red = rgb(0.72, 0.035, 0.025)
const horn_yellow = rgb(0.85, 0.5, 0.08)
const eye_black = rgb(0.01, 0.008, 0.008)

// `stride` runs from -1 to 1, `wing_angle` is in radians, and the rest run from 0 to 1.
pub data Pose { crouch: F32, stride: F32, bow: F32, sleep: F32, spread: F32, wing_angle: F32 }

// `quirk` is from 0 to 1, and makes each hen a slightly different shade.
pub data Coat { plumage: Plumage, quirk: F32 }

pub fn Coat.color(self) -> Rgb {
  match @plumage {
    :speckled => rgb(0.018, 0.032, 0.065).mix(rgb(0.045, 0.075, 0.13), @quirk)
    :copper => rgb(0.46, 0.1, 0.018).mix(rgb(0.72, 0.24, 0.04), @quirk)
    :white => rgb(0.8, 0.7, 0.54).mix(rgb(0.92, 0.9, 0.85), @quirk)
  }
}

// `pixel` is the size of one of the screen's pixels, in hen widths.
pub fn hen_color(from_feet: Vec2, coat: Coat, pose: Pose, pixel: F32) -> Rgba {
  at = from_feet - vec2(0, pose.crouch * 0.2)
  head = vec2(0.4, -1.2).mix(vec2(0.3, -1), pose.sleep).mix(vec2(0.72, -0.26), pose.bow)
  body = outline(at, head)
  wing = wing_outline(at, pose)
  feathered = min(body, wing)

  // Darkening the rim keeps each hen distinct from the ones behind her.
  roundness = mix(0.62, 1, smoothstep(0.02, -0.16, feathered))
    * mix(0.6, 1.12, smoothstep(-0.15, -0.85, at.y))
  wing_edge = 1 - 0.35 * coverage(abs(wing) - 0.015, pixel) * smoothstep(-0.72, -0.55, at.y)
  plumage = markings(at, coat, pixel) * (roundness * wing_edge)

  // From afar, thousands of combs would only turn the whole flock pink.
  comb_color = plumage.mix(comb_red, mix(0.25, 1, smoothstep(0.25, 0.08, pixel))).opaque()

  var paint = (horn_yellow * 0.7).opaque() * coverage(legs(from_feet, pose), pixel)
  paint = paint.mix(comb_color, coverage(comb(at - head), pixel))
  paint = paint.mix(horn_yellow.opaque(), coverage(beak(at - head, pose), pixel))
  paint = paint.mix(plumage.opaque(), coverage(feathered, pixel))
  paint = paint.mix(comb_color, coverage(disc(at - head, vec2(0.07, 0), 0.075), pixel) * 0.7)
  eye = ellipse(at - head, vec2(0.05, -0.02), vec2(0.036, mix(0.036, 0.009, pose.sleep)))
  paint.mix(eye_black.opaque(), coverage(eye, pixel) * smoothstep(0.2, 0.08, pixel))
}

fn outline(at: Vec2, head: Vec2) -> F32 {
  breast = ellipse(at, vec2(0, -0.58), vec2(0.53, 0.42))
  plumes = abs(sin((at.x + at.y * 0.45) * 17)) * 0.03
  tail = taper(at, vec2(-0.28, -0.66), vec2(-0.56, -1.04), 0.26, 0.14) - plumes
  neck = taper(at, vec2(0.24, -0.68), head, 0.26, 0.155)
  melt(melt(breast, tail, 0.1), neck, 0.1)
}

fn wing_outline(at: Vec2, pose: Pose) -> F32 {
  shoulder = vec2(0.08, -0.63)
  tip = vec2(-0.38, -0.56).mix(shoulder + direction(pose.wing_angle) * 0.85, pose.spread)
  taper(at, shoulder, tip, 0.2, mix(0.07, 0.17, pose.spread))
}

fn comb(from_head: Vec2) -> F32 {
  crest =
    ellipse(from_head, vec2(0.02, -0.16), vec2(0.14, 0.09)) - abs(sin(from_head.x * 30)) * 0.03
  min(crest, ellipse(from_head, vec2(0.13, 0.15), vec2(0.05, 0.085)))
}

fn beak(from_head: Vec2, pose: Pose) -> F32 {
  taper(from_head, vec2(0.12, 0.01), vec2(0.28, 0.05 + pose.bow * 0.14), 0.055, 0.008)
}

fn legs(at: Vec2, pose: Pose) -> F32 {
  (front, back) = (vec2(0.06 + pose.stride * 0.2, 0), vec2(-0.08 - pose.stride * 0.2, 0))
  shins =
    min(stroke(at, vec2(0.06, -0.3), front, 0.026), stroke(at, vec2(-0.08, -0.3), back, 0.026))
  toes = min(
    stroke(at, front, front + vec2(0.12, 0), 0.02),
    stroke(at, back, back + vec2(0.12, 0), 0.02),
  )
  min(shins, toes)
}

// Markings that are smaller than a pixel would flicker, so from afar they fade to their average.
fn markings(at: Vec2, coat: Coat, pixel: F32) -> Rgb {
  nearness = smoothstep(0.16, 0.05, pixel)
  grain = noise(at * vec2(7, 16) + coat.quirk * 90) - 0.5
  base = coat.color() * (1 + grain * 0.3 * nearness)
  match coat.plumage {
    :speckled => {
      cell = (at.rotate(direction(0.6)) * 6.5 + coat.quirk * 9).map(fract)
      spot = coverage((disc(cell, vec2(0.5, 0.5), 0.17 + grain * 0.2)) / 6.5, pixel)
      base.mix(rgb(0.66, 0.76, 0.86), mix(0.03 + coat.quirk.powi(3) * 0.2, spot, nearness))
    }
    :copper => {
      hackles = base.mix(
        rgb(0.9, 0.42, 0.07),
        smoothstep(0.3, 0.1, (at - vec2(0.32, -0.95)).length()) * 0.6,
      )
      hackles.mix(rgb(0.07, 0.03, 0.02), smoothstep(1, 1.55, -at.x - at.y) * 0.8)
    }
    :white => base
  }
}
