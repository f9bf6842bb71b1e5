// Draws the whole picture, from back to front.
import browser
import gpu
import graphics { Frame }
import shading { Camera2d, rgb }
import ../life/barn { Barn }
import ./birds

pub fn draw(canvas: HTMLCanvasElement, barn: Barn, camera: Camera2d, time: F32) {
  frame = Frame.new(canvas)
  pixel_size = camera.size.y / F32(frame.height)
  frame.render_to_screen(rgb(0.1, 0.06, 0.03), (edit pass) => {
    pass.camera = camera
    pass.draw_quads(
      gpu.Buffer.of(birds.figures(barn)),
      :premultiplied,
      figure => figure.quad(time),
      (pixel, figure) => figure.color_at(pixel, time, pixel_size),
    )
  })
}
