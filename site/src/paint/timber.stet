// The rails and the ramps.
import shading { Quad, Rgba, Vec2, abs, black, clamp, fract, mix, noise, rgb, smoothstep, vec2 }
import ../life/barn { Barn }
import ../life/layout
import ../rules/spots
import ./light { Light }
import ./shapes { coverage, stroke }

const rail_radius: F32 = 0.11
const ramp_radius: F32 = 0.26

// The explaining line's swatch in style.css matches these.
const dash_color = rgb(0.35, 0.9, 1)
const dash_spacing: F32 = 4

// A length of wood, whose top is the line that hens stand on.
pub data Beam { from: Vec2, to: Vec2, is_ramp: Bool, is_cut_off: Bool }

pub fn ramps(barn: Barn) -> List<Beam> {
  var beams = List<Beam>()
  for number, slot in barn.ramps {
    ramp = slot else continue
    is_cut_off = barn.reach.is_ramp_cut_off(number)
    beams.push(Beam { from: ramp.foot, to: ramp.top, is_ramp: true, is_cut_off })
  }

  beams
}

// A beam for each unbroken run of perches. It goes over them all at every tick, so for speed it
// works out each spot itself.
pub fn rails(barn: Barn) -> List<Beam> {
  var beams = List<Beam>()
  for tier in 0..spots.tiers {
    var is_in_run = false
    for column in 0..spots.columns {
      spot = tier * spots.columns + column
      is_built = barn.flock.roost.is_built[spot]
      if is_built {
        at = layout.perch_position(column, tier)
        if not is_in_run {
          beams.push(Beam {
            from: at - vec2(0.5, 0),
            to: at,
            is_ramp: false,
            is_cut_off: barn.reach.is_cut_off(spot),
          })
        }

        beams[beams.size - 1].to = at + vec2(0.5, 0)
      }

      is_in_run = is_built
    }
  }

  beams
}

pub fn Beam.quad(self, light: Light) -> Quad { Quad.stroke(@from, @to, 0.7 + light.pixel * 2) }

pub fn Beam.color_at(self, at: Vec2, light: Light) -> Rgba {
  // From afar, a rail is kept thick enough to see.
  radius = if @is_ramp { ramp_radius } else { clamp(light.pixel * 0.6, rail_radius, 0.2) }
  sunk = at - vec2(0, radius)
  heading = (@to - @from).normalize_or_zero()
  along = (sunk - @from).dot(heading)
  depth = (sunk - @from).dot(heading.perpendicular()) * (if heading.x < 0 { -1 } else { 1 })

  // A ramp has cleats across it, for claws to grip.
  cleat = if @is_ramp { smoothstep(0.2, 0.1, abs(fract(along / 0.8) - 0.5)) } else { 0 }
  edge = stroke(sunk, @from, @to, radius) - cleat * smoothstep(0, -0.1, depth) * 0.09
  wood = if @is_ramp { rgb(0.46, 0.29, 0.12) } else { rgb(0.4, 0.27, 0.14) }
  grain = 0.8 + noise(vec2(along * 0.7, depth * 14 + @from.y)) * 0.4
  shade = mix(1.15, 0.5, smoothstep(-radius, radius, depth)) * (1 - cleat * 0.25)
  lit = light.falling_on(at) + light.night * 0.25
  (wood * lit * (grain * shade)).with_alpha(coverage(edge, light.pixel))
}

// Timber that's out of reach is barred with bright and dark, which no light changes. It begins with
// a bright dash, so that even one perch shows.
pub fn Beam.marking_at(self, at: Vec2, light: Light) -> Rgba {
  radius = clamp(light.pixel * 1.1, rail_radius, 0.42) + (if @is_ramp { 0.15 } else { 0 })
  sunk = at - vec2(0, min(radius, ramp_radius))
  along = (sunk - @from).dot((@to - @from).normalize_or_zero())
  from_dash = abs(fract((along - 0.9) / dash_spacing + 0.5) - 0.5) * dash_spacing - 1.1
  black.mix(dash_color, coverage(from_dash, light.pixel))
    .with_alpha(coverage(stroke(sunk, @from, @to, radius), light.pixel))
}
