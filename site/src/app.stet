// The page: a canvas with the barn on it.
import browser
import gpu
import graphics
import shading { Camera2d, vec2 }
import ./life/barn { Barn, tick_seconds }
import ./life/evening
import ./life/plans
import ./paint/scene

var screen: HTMLCanvasElement? = none
var has_gpu: Bool? = none
var dusk: F32 = 0.2

// A browser may take its GPU away, as after a long sleep, and then have none for a while.
task find_gpu {
  loop {
    @has_gpu = await gpu.start()
    if @has_gpu == true {
      await gpu.lost()
      @has_gpu = none
    }

    await sleep(2s)
  }
}

task play {
  run while @has_gpu == true and @screen is some(canvas)

  var barn = Barn(1)
  plans.build(edit barn, :great_roost)
  var last_frame = await Window.next_frame(), time: F32 = 0
  loop {
    now = await Window.next_frame()

    // A hidden tab gets no frames, so the gap is limited.
    time += F32(min(now - last_frame, 250.0) / 1000.0)
    last_frame = now
    barn.dusk = @dusk
    while barn.time() + tick_seconds <= time { evening.tick(edit barn) }
    graphics.resize_to_display(canvas)
    size = vec2(1, F32(canvas.height) / F32(max(canvas.width, 1))) * 296
    scene.draw(canvas, barn, Camera2d { top_left: vec2(-148, -130), size }, time, @dusk)
  }
}

view Page() {
  <main>
    <canvas
      role="img"
      aria-label="An enormous barn full of hens"
      on.mount={@screen = element}
    ></canvas>
    <input type="range" aria-label="Sun" min="0" max="1" step="0.01" value={edit @dusk}/>
    if @has_gpu == false { <p>"This page needs WebGPU."</p> }
  </main>
}
