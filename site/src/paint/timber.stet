// The rails and the ramps.
import shading { Quad, Rgba, Vec2, abs, fract, mix, noise, rgb, smoothstep, vec2 }
import ../life/barn { Barn }
import ../life/layout
import ../life/ramp { Ramp }
import ../rules/spots
import ./light { Light }
import ./shapes { coverage, stroke }

const rail_radius: F32 = 0.11
const ramp_radius: F32 = 0.26

// A length of wood, whose top is the line that hens stand on.
pub data Beam { from: Vec2, to: Vec2, is_ramp: Bool }

pub fn Beam.of_ramp(ramp: Ramp) -> Beam { Beam { from: ramp.foot, to: ramp.top, is_ramp: true } }

pub fn ramps(barn: Barn) -> List<Beam> { barn.ramps.filter_map(slot => Beam.of_ramp(try slot)) }

// A beam for each unbroken run of perches.
pub fn rails(barn: Barn) -> List<Beam> {
  var beams = List<Beam>()
  for tier in 0..spots.tiers {
    var is_in_run = false
    for column in 0..spots.columns {
      is_built = barn.flock.roost.is_built[tier * spots.columns + column]
      if is_built {
        at = layout.perch_position(column, tier)
        if not is_in_run {
          beams.push(Beam { from: at - vec2(0.5, 0), to: at, is_ramp: false })
        }

        beams[beams.size - 1].to = at + vec2(0.5, 0)
      }

      is_in_run = is_built
    }
  }

  beams
}

pub fn Beam.quad(self, light: Light) -> Quad { Quad.stroke(@from, @to, 0.7 + light.pixel * 2) }

pub fn Beam.color_at(self, at: Vec2, light: Light) -> Rgba {
  radius = if @is_ramp { ramp_radius } else { rail_radius }
  sunk = at - vec2(0, radius)
  heading = (@to - @from).normalize_or_zero()
  along = (sunk - @from).dot(heading)
  depth = (sunk - @from).dot(heading.perpendicular()) * (if heading.x < 0 { -1 } else { 1 })

  // A ramp has cleats across it, for claws to grip.
  cleat = if @is_ramp { smoothstep(0.2, 0.1, abs(fract(along / 0.8) - 0.5)) } else { 0 }
  edge = stroke(sunk, @from, @to, radius) - cleat * smoothstep(0, -0.1, depth) * 0.09
  wood = if @is_ramp { rgb(0.46, 0.29, 0.12) } else { rgb(0.2, 0.115, 0.055) }
  grain = 0.8 + noise(vec2(along * 0.7, depth * 14 + @from.y)) * 0.4
  shade = mix(1.15, 0.5, smoothstep(-radius, radius, depth)) * (1 - cleat * 0.25)
  (wood * light.falling_on(at) * (grain * shade)).with_alpha(coverage(edge, light.pixel))
}
