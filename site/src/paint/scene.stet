// Draws the whole picture, from back to front.
import browser
import gpu
import graphics { Frame, RenderPass }
import shading { Camera2d, Quad, black }
import ../life/barn { Barn }
import ../life/layout
import ./birds { Figure }
import ./building
import ./light { Light, lanterns }
import ./marks { Mark }
import ./timber { Beam }

// All that the GPU needs to draw any frame until the barn next changes.
pub type Scene { time: F32, beams: gpu.Buffer<Beam>, figures: gpu.Buffer<Figure> }

pub fn Scene.of(barn: Barn) -> Scene {
  Scene {
    time: barn.time(),
    beams: gpu.Buffer.of(timber.rails(barn) + timber.ramps(barn)),
    figures: gpu.Buffer.of(birds.figures(barn)),
  }
}

// `age` is how many seconds have passed since the scene was taken.
pub fn Scene.draw(
  self,
  canvas: HTMLCanvasElement,
  camera: Camera2d,
  marks: [Mark],
  age: F32,
  dusk: F32,
) {
  time = @time + age
  frame = Frame.new(canvas)
  light = Light(time, dusk, camera.size.y / F32(frame.height))
  frame.render_to_screen(black, (edit pass) => {
    pass.camera = camera
    pass.fill(pixel => building.color(pixel.position_2d(), light))
    pass.draw_quads(
      @beams,
      :alpha,
      beam => beam.quad(light),
      (pixel, beam) => beam.color_at(pixel.position_2d(), light),
    )
    pass.draw_quads(
      @figures,
      :premultiplied,
      figure => figure.quad(time),
      (pixel, figure) => figure.color_at(pixel, light),
    )
    draw_air(edit pass, light)
    pass.draw_quads(
      gpu.Buffer.of(marks),
      :alpha,
      mark => mark.quad(light.pixel),
      (pixel, mark) => mark.color_at(pixel.position_2d(), light.pixel),
    )
  })
}

// The lanterns, and the dust that shows where the sun comes in.
fn draw_air(edit pass: RenderPass, light: Light) {
  pass.draw_quads(
    gpu.Buffer.of(lanterns),
    :premultiplied,
    lantern => Quad.square(lantern, 9),
    (pixel, lantern) => light.lantern_color(pixel.position_2d() - lantern),
  )
  pass.fill_with_alpha(:add, pixel => {
    at = pixel.position_2d()
    light.shafts(at).with_alpha(if layout.outside_barn(at) < 0 and at.y < 0 { 0.075 } else { 0 })
  })
}
