// What a displaced hen leaves behind her: a bright streak, and a few feathers. The streaks of one
// ripple join up, and grow redder as it gets longer.
import shading {
  Quad, Rgba, Vec2, direction, exp, mix, random, rgb, saturate, sin, smoothstep, vec2,
}
import ../life/contests { Fall, fall_lingers }
import ./feathers { Coat }
import ./light { Light }
import ./shapes { coverage, ellipse, stroke }

const streak_pieces = 6
const feathers_a_fall = 5

// A straight piece of a streak, which the hen passes at the time `drawn_at`.
pub data Streak { from: Vec2, to: Vec2, drawn_at: F32, heat: F32 }

pub fn streaks(fall: Fall) -> List<Streak> {
  List.filled_by(streak_pieces, piece => {
    (start, end) = (F32(piece) / streak_pieces, F32(piece + 1) / streak_pieces)
    Streak {
      from: fall.motion.point(start) - vec2(0, 0.6),
      to: fall.motion.point(end) - vec2(0, 0.6),
      drawn_at: fall.motion.start + fall.motion.seconds * end,
      heat: saturate(F32(fall.ripple - 1) / 5),
    }
  })
}

pub fn Streak.quad(self, light: Light) -> Quad { Quad.stroke(@from, @to, light.pixel * 5) }

// The color is premultiplied. Close up, the hen herself is easy to follow, so her streak is faint.
pub fn Streak.color_at(self, at: Vec2, light: Light) -> Rgba {
  age = light.time - @drawn_at
  strength = smoothstep(-0.1, 0, age) * smoothstep(2.4, 0, age)
    * mix(0.3, 1, smoothstep(0.04, 0.14, light.pixel))
  distance = stroke(at, @from, @to, 0) / light.pixel
  core = rgb(1.2, 0.72, 0.14).mix(rgb(1.3, 0.16, 0.12), @heat) * smoothstep(1.6, 0.4, distance)
  core.with_alpha(smoothstep(3, 1, distance) * 0.7) * strength
}

// `chance` is two random numbers from 0 to 1.
pub data Feather { from: Vec2, shed_at: F32, coat: Coat, chance: Vec2 }

pub fn shed(fall: Fall) -> List<Feather> {
  seed = (fall.motion.from.x * 100 + fall.motion.start * 977).to_int_clamped(
    -1_000_000_000,
    1_000_000_000,
  )
  List.filled_by(feathers_a_fall, k => Feather {
    from: fall.motion.from - vec2(0, 0.6),
    shed_at: fall.motion.start,
    coat: Coat { plumage: fall.plumage, quirk: 1 },
    chance: vec2(random(seed + 2 * k), random(seed + 2 * k + 1)),
  })
}

// It bursts outward, and then rocks from side to side as it sinks.
pub fn Feather.quad(self, time: F32) -> Quad {
  age = max(time - @shed_at, 0)
  burst = direction(@chance.x * 6.283) * ((1 - exp(age * -5)) * (0.8 + @chance.y * 2))
  rocking = sin(age * 3.2 + @chance.x * 30)
  Quad.rectangle(
    @from + burst + vec2(rocking * 0.4, age * (0.7 + @chance.y)),
    vec2(0.8, 0.8),
    rocking * 0.8,
  )
}

pub fn Feather.color_at(self, uv: Vec2, light: Light) -> Rgba {
  age = light.time - @shed_at
  across = uv.x - 0.5
  vane =
    ellipse(vec2(across, uv.y - 0.5 + across * across), Vec2.zero(), vec2(0.36, 0.1 - across * 0.1))
  fade = smoothstep(0, 0.05, age) * smoothstep(fall_lingers, fall_lingers - 1.5, age)
  ((@coat.color() + 0.15) * light.falling_on(@from)).with_alpha(coverage(vane, light.pixel) * fade)
}
