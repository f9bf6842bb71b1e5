// The hens as the GPU gets them: a figure for each, which it poses from the time.
import graphics { Fragment }
import math { pi }
import shading { Quad, Rgba, random, sin, smoothstep, vec2 }
import ../life/barn { Barn }
import ../life/layout
import ../life/motion { Motion }
import ../rules/spots
import ./feathers { Coat, Pose }
import ./light { Light }

// How far a figure's quad reaches from its middle, which is this far above her feet.
const reach: F32 = 1.08
const middle_height: F32 = 0.72

pub data Figure { motion: Motion, coat: Coat, facing: F32, is_perched: Bool }

// Spots are numbered from back to front, which is the order to draw their hens in.
pub fn figures(barn: Barn) -> List<Figure> {
  var drawn = List<Figure>()
  for spot, occupant in barn.flock.roost.occupant {
    id = occupant else continue
    hen = barn.hens[id]
    drawn.push(Figure {
      motion: hen.motion,
      coat: Coat { plumage: hen.plumage, quirk: random(id) },
      facing: hen.facing,
      is_perched: spots.is_perch(spot),
    })
  }

  drawn
}

fn Figure.size(self, time: F32) -> F32 {
  layout.scale_at(@motion.position(time).y) * (1.02 + @coat.quirk * 0.12)
}

pub fn Figure.quad(self, time: F32) -> Quad {
  size = @size(time)
  Quad {
    center: @motion.position(time) - vec2(0, middle_height * size),
    across: vec2(@facing * reach * size, 0),
    down: vec2(0, reach * size),
  }
}

fn Figure.pose(self, time: F32) -> Pose {
  progress = @motion.progress(time)
  effort = smoothstep(0, 0.25, sin(progress * pi))
  beat = time + @coat.quirk * 40
  Pose {
    crouch: if @is_perched { 1 - effort } else { 0 },
    stride: if @motion.gait == :walk { sin(beat * 22) * effort } else { 0 },
    bow: if @motion.gait == :peck { sin(progress * pi * 2).abs() } else { 0 },
    sleep: 0,
    spread: if @motion.gait is :walk | :peck { 0 } else { effort },
    wing_angle: -2.5 + sin(beat * 30) * 0.85,
  }
}

// The color is premultiplied.
pub fn Figure.color_at(self, pixel: Fragment, light: Light) -> Rgba? {
  from_feet = (pixel.uv * 2 - 1) * reach - vec2(0, middle_height)
  paint = feathers.hen_color(from_feet, @coat, @pose(light.time), light.pixel / @size(light.time))
  if paint.a == 0 { return none }
  paint * light.falling_on(pixel.position_2d()).opaque()
}
