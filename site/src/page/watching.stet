// The one hen that the viewer has picked out, and the threads to the hens that she remembers.
import shading { Rgb, Vec2, rgb, vec2 }
import widgets/toasts
import ../life/egging { Side, Upshot }
import ../life/layout
import ../life/motion { Motion }
import ../life/profile { Profile }
import ../paint/marks { Mark }
import ../rules/memory { Bond }
import ../rules/spots { HenId }
import ./viewing
import ./world

const picking_pixels: F32 = 14

// The view comes at least this close to a ripple.
const ripple_zoom: F32 = 5

// With `follows_ripple`, the viewer's eye passes from each hen to the one that she displaces.
data Watch { hen: HenId, follows_ripple: Bool = false }

// The barn is worked out a tick ahead of the picture, so these keep the motions that are on screen.
data Thread { motion: Motion, bond: Bond }
data Sighting { motion: Motion, threads: List<Thread> }

var watch: Watch? = none
var sighting: Sighting? = none
pub var profile: Profile? = none

// What came of the last time that she was egged on.
pub var upshot: Upshot? = none

fn body_at(motion: Motion, time: F32) -> Vec2 {
  feet = motion.position(time)
  feet - vec2(0, 0.6 * layout.scale_at(feet.y))
}

// Picks the hen nearest to a point, or nobody if none is near.
pub fn pick(at: Vec2) {
  distances = world.barn.hens.map(hen => (body_at(hen.motion, world.barn.time()) - at).length())
  reach = max(picking_pixels / viewing.lens.scale(), 1)
  least = distances.min() else reach
  if least < reach and distances.find(least) is some(hen) { choose(hen) } else { stop() }
}

pub fn choose(hen: HenId) { begin(Watch { hen }, viewing.lens.zoom) }

// The highest hen who is falling has the longest way for her ripple to run.
pub fn follow_ripple() {
  fresh = world.barn.falls.filter(fall => world.barn.hens[fall.loser].mood.is_cross())
  highest =
    fresh.min_by(fall => fall.motion.to.y) else return toasts.show("Nobody is falling just now.")
  begin(Watch { hen: highest.loser, follows_ripple: true }, max(viewing.lens.zoom, ripple_zoom))
}

fn begin(wanted: Watch, zoom: F32) {
  @watch = wanted
  viewing.start_tracking(zoom)
  catch_up()
}

pub fn stop() {
  @watch = none
  @sighting = none
  @profile = none
  @upshot = none
}

// This stops following any ripple, or the card would pass to the hen that she beats.
pub fn egg_on(side: Side) {
  hen = @watch?.hen else return
  @watch = Watch { hen }
  @upshot = world.egg_on(hen, side)
  if @upshot?.is_contest() == true { catch_up() }
}

// Call this after each tick.
pub fn catch_up() {
  var current = @watch else return
  if current.follows_ripple
      and world.barn.falls.last_where(fall => fall.winner == current.hen) is some(fall) {
    if world.barn.hens[fall.loser].mood.is_cross() { current.hen = fall.loser }
  }

  if @profile?.hen != current.hen { @upshot = none }
  @watch = current
  @profile = Profile.of(world.barn, current.hen)
  @sighting = Sighting {
    motion: world.barn.hens[current.hen].motion,
    threads: world.barn.flock.memories.of[current.hen].map(known => Thread {
      motion: world.barn.hens[known.hen].motion,
      bond: known.bond,
    }),
  }
}

pub fn position(time: F32) -> Vec2? { body_at(try @sighting?.motion, time) }

// The card's words in style.css match these.
fn thread_color(bond: Bond) -> Rgb {
  match bond {
    :friend => rgb(0.2, 0.9, 0.35)
    :beat => rgb(0.25, 0.6, 1)
    :lost_to => rgb(1, 0.1, 0.15)
  }
}

pub fn threads(time: F32) -> List<Mark> {
  seen = @sighting else return []
  from = body_at(seen.motion, time)
  radius = max(7 / viewing.lens.scale(), 0.9 * layout.scale_at(from.y))
  var drawn = List<Mark>()
  for thread in seen.threads {
    (to, color) = (body_at(thread.motion, time), thread_color(thread.bond))
    heading = (to - from).normalize_or_zero()
    if (to - from).length() > radius * 1.7 {
      drawn.push(Mark.line(from + heading * radius, to - heading * (radius * 0.7), color))
    }

    drawn.push(Mark.ring(to, radius * 0.7, color))
  }

  drawn + [Mark.ring(from, radius, marks.chalk)]
}
