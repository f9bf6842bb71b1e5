// The one barn that the page shows, and the loop that moves and draws it.
import browser
import gpu
import graphics
import shading { Vec2, vec2 }
import ../life/barn { Barn, tick_seconds, ticks_a_second }
import ../life/blueprint { Blueprint }
import ../life/carpentry { Stroke }
import ../life/egging { Side, Upshot }
import ../life/evening
import ../life/feeding
import ../life/history { History }
import ../life/plans { Plan }
import ../life/ramp { Ramp }
import ../life/tally { Tally }
import ../paint/scene { Scene }
import ../rules/spots { HenId }
import ./keeping
import ./keys
import ./pointer
import ./sun
import ./viewing
import ./watching

// The evening is already this old when the page opens, so that the ramps are busy.
const head_start_seconds = 20

// A hidden tab gets no frames, and a slow one can't catch up, so a frame counts for this at most.
const longest_frame_seconds = 0.25

const ticks_between_tallies = 4

pub var has_gpu: Bool? = none
pub var tally = Tally {}
var screen: HTMLCanvasElement? = none
pub var barn = opening_barn(Random.below(1_000_000))
var slices_done = 0
var history = History(Blueprint.of(@barn))
pub live can_undo = @history.can_undo()

fn opening_barn(seed: Int) -> Barn {
  var opening = Barn(seed, dusk: sun.opening_dusk)
  match keeping.at_opening {
    :roost(timber) => timber.restore(edit opening)
    :nothing | :unreadable => plans.build(edit opening, :great_roost)
  }

  for _ in 0..head_start_seconds * ticks_a_second { evening.tick(edit opening) }
  opening
}

pub fn show_on(canvas: HTMLCanvasElement) {
  @screen = canvas
  if window.match_media("(prefers-reduced-motion: reduce)").matches { viewing.skip_opening_shot() }
}

// Call this as a drag or a tap begins. All that's built or sawn until the next is undone together.
pub fn begin_change() { @history.begin_change() }

pub fn lay_rails(stroke: Stroke) {
  carpentry.lay_rails(edit @barn, stroke)
  record_timber()
}

pub fn saw_rails(stroke: Stroke) {
  carpentry.saw_rails(edit @barn, stroke)
  record_timber()
}

pub fn add_ramp(ramp: Ramp) -> Bool {
  is_added = carpentry.add_ramp(edit @barn, ramp)
  record_timber()
  is_added
}

pub fn remove_ramp(at: Vec2, reach: F32) -> Bool {
  is_removed = carpentry.remove_ramp_near(edit @barn, at, reach)
  record_timber()
  is_removed
}

pub fn scatter_grain(from: Vec2) -> Bool { feeding.scatter(edit @barn, from) }

// The sun may have moved since the last slice, and the figures shouldn't wait for the next.
pub fn egg_on(hen: HenId, side: Side) -> Upshot {
  @barn.dusk = sun.dusk
  upshot = egging.egg_on(edit @barn, hen, side)
  if upshot.is_contest() { @tally = Tally.of(@barn) }
  upshot
}

// This is a change of its own, even if another finger is in the middle of a drag.
pub fn rebuild(plan: Plan) {
  begin_change()
  plans.build(edit @barn, plan)
  record_timber()
  begin_change()
}

fn record_timber() {
  timber = Blueprint.of(@barn)
  if @history.record(timber) { keeping.keep(timber) }
}

pub fn undo() {
  timber = @history.undo() else return
  timber.restore(edit @barn)
  keeping.keep(timber)
}

// A browser may take its GPU away, as after a long sleep, and then have none for a while.
task find_gpu {
  loop {
    @has_gpu = await gpu.start()
    if @has_gpu == true {
      await gpu.lost()
      @has_gpu = none
    }

    await sleep(2s)
  }
}

task play {
  run while @has_gpu == true and @screen is some(canvas)

  var scene = Scene.of(@barn)
  var last_frame = await Window.next_frame(), since_tick: F32 = 0
  @tally = Tally.of(@barn)
  loop {
    now = await Window.next_frame()
    seconds = F32(min((now - last_frame) / 1000.0, longest_frame_seconds))
    last_frame = now
    sun.advance(seconds)

    // While one tick is on the screen, the next is being worked out.
    since_tick += seconds
    while since_tick >= tick_seconds {
      finish_tick()
      since_tick -= tick_seconds
      if since_tick < tick_seconds { scene = Scene.of(@barn) }
    }

    work_ahead(
      (since_tick / tick_seconds * F32(evening.slices + 1)).to_int_clamped(0, evening.slices)
    )
    draw(canvas, scene, scene.time + since_tick, seconds)
  }
}

fn draw(canvas: HTMLCanvasElement, scene: Scene, time: F32, seconds: F32) {
  size = vec2(F32(max(canvas.client_width, 1)), F32(max(canvas.client_height, 1)))
  viewing.advance(seconds, size, watching.position(time))
  var marks = watching.threads(time) + keys.preview()
  if pointer.preview() is some(preview) { marks.push(preview) }

  graphics.resize_to_display(canvas)
  scene.draw(canvas, viewing.lens.camera(), marks, time, sun.dusk)
}

fn finish_tick() {
  work_ahead(evening.slices)
  @slices_done = 0
  watching.catch_up()
}

fn work_ahead(slices_due: Int) {
  while @slices_done < slices_due {
    @barn.dusk = sun.dusk
    evening.run_slice(edit @barn, @slices_done)
    if @slices_done == 0 and @barn.ticks % ticks_between_tallies == 0 { @tally = Tally.of(@barn) }
    @slices_done += 1
  }
}
