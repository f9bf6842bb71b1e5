// The hens as the GPU gets them: a figure for each, which it poses from the time.
import graphics { Fragment }
import math { pi }
import shading { Quad, Rgba, mix, random, saturate, sin, smoothstep, vec2 }
import ../life/barn { Barn }
import ../life/dusk
import ../life/layout
import ../life/motion { Motion }
import ../rules/spots { HenId }
import ./feathers { Coat, Pose }
import ./light { Light }

// How far a figure's quad reaches from its middle, which is this far above her feet.
const reach: F32 = 1.08
const middle_height: F32 = 0.72

const ruffle_seconds: F32 = 0.45

pub data Figure { motion: Motion, coat: Coat, facing: F32, ruffled_at: F32, is_perched: Bool }

fn Figure.of(barn: Barn, id: HenId) -> Figure {
  hen = barn.hens[id]
  Figure {
    motion: hen.motion,
    coat: Coat { plumage: hen.plumage, quirk: random(id) },
    facing: hen.facing,
    ruffled_at: hen.ruffled_at,
    is_perched: spots.is_perch(barn.flock.spot_of(id)),
  }
}

// The hens who are sitting behind the ramps, and all the rest, each from back to front.
pub fn figures(barn: Barn) -> (List<Figure>, List<Figure>) {
  var sitting = List<Figure>(), standing = List<Figure>(), flying = List<Figure>()
  for position in 0..spots.count {
    // On a ramp, each hen's head is in front of the next one's tail.
    is_step = spots.first_step <= position < spots.first_on_floor
    spot = if is_step { spots.first_step + spots.first_on_floor - 1 - position } else { position }
    figure = Figure.of(barn, barn.flock.roost.occupant[spot] else continue)
    if figure.motion.has_wings_out() and figure.motion.end() > barn.time() {
      flying.push(figure)
    } else if figure.is_perched {
      sitting.push(figure)
    } else {
      standing.push(figure)
    }
  }

  standing.append(flying)
  (sitting, standing)
}

// These two rise from 0 to 1 and fall again: one as she moves, and one as she's jostled.
fn Figure.effort(self, time: F32) -> F32 { smoothstep(0, 0.4, sin(@motion.progress(time) * pi)) }

fn Figure.ruffle(self, time: F32) -> F32 {
  sin(saturate((time - @ruffled_at) / ruffle_seconds) * pi)
}

fn Figure.size(self, time: F32) -> F32 {
  puffed =
    @ruffle(time) * 0.14 + (if @motion.gait is :tumble | :lunge { @effort(time) * 0.35 } else { 0 })
  breath = sin(time * 1.6 + @coat.quirk * 50) * 0.012
  layout.scale_at(@motion.position(time).y) * (1.02 + @coat.quirk * 0.12 + puffed + breath)
}

pub fn Figure.quad(self, time: F32) -> Quad {
  size = @size(time)
  tilt = if @motion.gait == :tumble {
    sin(@motion.progress(time) * 2 * pi) * -0.7 * @facing
  } else {
    0
  }

  Quad.rectangle(
    @motion.position(time) - vec2(0, middle_height * size + @ruffle(time) * 0.28),
    vec2(@facing, 1) * (2 * reach * size),
    tilt,
  )
}

fn Figure.pose(self, light: Light) -> Pose {
  (effort, ruffle) = (@effort(light.time), @ruffle(light.time))
  beat = light.time + @coat.quirk * 40
  sleep =
    smoothstep(0, 0.4, dusk.drowsiness(light.dusk) - @coat.quirk * 0.6) * (1 - max(effort, ruffle))
  glance = smoothstep(0.6, 0.9, sin(beat * 0.9) * sin(beat * 2.3)) * 0.25 * (1 - sleep)
  Pose {
    crouch: if @is_perched { 1 - effort } else { sleep },
    stride: if @motion.gait == :walk { sin(beat * 22) * effort } else { 0 },
    bow: if @motion.gait == :peck {
      sin(@motion.progress(light.time) * 2 * pi).abs()
    } else {
      glance
    },
    sleep,
    spread: if @motion.has_wings_out() { effort } else { ruffle * 0.4 },
    wing_angle: -2.5 + sin(beat * 30) * 0.85,
  }
}

// The color is premultiplied. A ruffled hen shows her paler down, so shuffles can be seen from
// afar.
pub fn Figure.color_at(self, pixel: Fragment, light: Light) -> Rgba? {
  from_feet = (pixel.uv * 2 - 1) * reach - vec2(0, middle_height)
  paint = feathers.hen_color(from_feet, @coat, @pose(light), light.pixel / @size(light.time))
  if paint.a == 0 { return none }
  ruffled = paint.rgb() + @ruffle(light.time) * 0.16 * paint.a
  (ruffled * light.falling_on(pixel.position_2d())).with_alpha(paint.a)
}
