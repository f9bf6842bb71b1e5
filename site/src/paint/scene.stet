// Draws the whole picture, from back to front.
import browser
import gpu
import graphics { Frame, RenderPass }
import shading { Camera2d, Quad, black, rgb }
import ../life/barn { Barn }
import ../life/layout
import ./birds { Figure }
import ./building
import ./falls { Feather, Streak }
import ./kernels { Pile }
import ./light { Light, lanterns }
import ./marks { Mark }
import ./timber { Beam }

// All that the GPU needs to draw any frame until the barn's next tick.
pub type Scene {
  pub readonly time: F32,
  rails: gpu.Buffer<Beam>,
  sitting: gpu.Buffer<Figure>,
  ramps: gpu.Buffer<Beam>,
  out_of_reach: gpu.Buffer<Beam>,
  streaks: gpu.Buffer<Streak>,
  moving: gpu.Buffer<Figure>,
  feathers: gpu.Buffer<Feather>,
  piles: List<Pile>,
}

pub fn Scene.of(barn: Barn) -> Scene {
  (sitting, moving) = birds.figures(barn)
  (rails, ramps) = (timber.rails(barn), timber.ramps(barn))
  Scene {
    time: barn.time(),
    rails: gpu.Buffer.of(rails),
    sitting: gpu.Buffer.of(sitting),
    ramps: gpu.Buffer.of(ramps),
    out_of_reach: gpu.Buffer.of((rails + ramps).filter(beam => beam.is_cut_off)),
    streaks: gpu.Buffer.of(barn.falls.flat_map(falls.streaks)),
    moving: gpu.Buffer.of(moving),
    feathers: gpu.Buffer.of(barn.falls.flat_map(falls.shed)),
    piles: kernels.piles(barn),
  }
}

pub fn Scene.draw(
  self,
  canvas: HTMLCanvasElement,
  camera: Camera2d,
  marks: [Mark],
  time: F32,
  dusk: F32,
) {
  frame = Frame.new(canvas)
  light = Light(time, dusk, camera.size.y / F32(frame.height))
  frame.render_to_screen(black, (edit pass) => {
    pass.camera = camera
    pass.fill(pixel => building.color(pixel.position_2d(), light))
    draw_beams(edit pass, @rails, light)
    draw_hens(edit pass, @sitting, light)
    draw_beams(edit pass, @ramps, light)
    for pile in @piles { draw_pile(edit pass, pile, light) }
    draw_hens(edit pass, @moving, light)
    draw_markings(edit pass, @out_of_reach, light)
    @draw_falls(edit pass, light)
    draw_air(edit pass, light)
    draw_marks(edit pass, marks, light)
  })
}

fn draw_beams(edit pass: RenderPass, beams: gpu.Buffer<Beam>, light: Light) {
  pass.draw_quads(
    beams,
    :alpha,
    beam => beam.quad(light),
    (pixel, beam) => beam.color_at(pixel.position_2d(), light),
  )
}

// These go over the hens, who would hide them on a full rail.
fn draw_markings(edit pass: RenderPass, beams: gpu.Buffer<Beam>, light: Light) {
  pass.draw_quads(
    beams,
    :alpha,
    beam => beam.quad(light),
    (pixel, beam) => beam.marking_at(pixel.position_2d(), light),
  )
}

fn draw_hens(edit pass: RenderPass, figures: gpu.Buffer<Figure>, light: Light) {
  pass.draw_quads(
    figures,
    :premultiplied,
    figure => figure.quad(light.time),
    (pixel, figure) => figure.color_at(pixel, light),
  )
}

fn draw_pile(edit pass: RenderPass, pile: Pile, light: Light) {
  pass.draw_quads(
    gpu.Buffer.filled_by(pile.kernels, kernel => u32.wrap(kernel)),
    :alpha,
    kernel => pile.kernel_quad(kernel, light),
    (pixel, kernel) => pile.kernel_color(kernel, pixel.uv, light),
  )
}

fn Scene.draw_falls(self, edit pass: RenderPass, light: Light) {
  pass.draw_quads(
    @streaks,
    :premultiplied,
    streak => streak.quad(light),
    (pixel, streak) => streak.color_at(pixel.position_2d(), light),
  )
  pass.draw_quads(
    @feathers,
    :alpha,
    feather => feather.quad(light.time),
    (pixel, feather) => feather.color_at(pixel.uv, light),
  )
}

// The lanterns, and the dust that shows where the sun comes in.
fn draw_air(edit pass: RenderPass, light: Light) {
  pass.draw_quads(
    gpu.Buffer.of(lanterns),
    :premultiplied,
    lantern => Quad.square(lantern, 9),
    (pixel, lantern) => light.lantern_color(pixel.position_2d() - lantern),
  )
  pass.fill_with_alpha(:add, pixel => {
    at = pixel.position_2d()
    (light.shafts(at) * rgb(1, 0.8, 0.5)).with_alpha(
      if layout.outside_barn(at) < 0 and at.y < 0 { 0.06 } else { 0 }
    )
  })
}

fn draw_marks(edit pass: RenderPass, marks: [Mark], light: Light) {
  pass.draw_quads(
    gpu.Buffer.of(marks),
    :alpha,
    mark => mark.quad(light.pixel),
    (pixel, mark) => mark.color_at(pixel.position_2d(), light.pixel),
  )
}
