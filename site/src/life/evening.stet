// One tick of the whole barn, in which each hen who isn't busy may do one thing.
import ../rules/spots { HenId }
import ./barn { Barn, is_undisturbed }
import ./climbing
import ./contests
import ./dusk
import ./journeys
import ./milling
import ./passing
import ./perch { Perch }
import ./roosting
import ./survey { Survey }
import ./ways

const ticks_between_surveys = 4
const ticks_between_fidgets = 24

// A tick of ten thousand hens is too much work for one frame, so it comes in slices.
pub const slices = 6

pub type Slice = Int where 0 <= it < slices

pub fn tick(edit barn: Barn) {
  for slice in 0..slices { run_slice(edit barn, slice) }
}

pub fn run_slice(edit barn: Barn, slice: Slice) {
  // Darkness fixes the tapestry: nobody moves or changes, and nothing is learned or forgotten.
  claim if old barn.dusk >= dusk.dark { is_undisturbed(old barn, barn) }

  if slice == 0 { begin_tick(edit barn) }
  if barn.dusk >= dusk.dark { return }
  if slice == 0 { look_over_ways(edit barn) }

  points = barn.ways.points.size
  passing.tick(
    edit barn,
    points * (slices - slice - 1) / slices,
    points * (slices - slice) / slices,
  )
  for number in slice..spots.most_ramps by slices { stir_ramp(edit barn, number) }
  for hen in barn.hens.size * slice / slices..barn.hens.size * (slice + 1) / slices {
    stir_hen(edit barn, hen)
  }
}

fn begin_tick(edit barn: Barn) {
  barn.ticks += 1
  time = barn.time()
  barn.falls.retain(fall => time < fall.motion.start + contests.fall_lingers)
}

fn look_over_ways(edit barn: Barn) {
  is_survey_due = barn.ticks % ticks_between_surveys == 1
  if is_survey_due { ways.follow_timber(edit barn) }
  ways.count_room(edit barn)
  journeys.measure_all(edit barn.ways)
  if is_survey_due { ways.find_low_rails(edit barn) }
}

fn stir_ramp(edit barn: Barn, number: Int) {
  if (barn.ticks + number) % ticks_between_surveys == 0 {
    barn.surveys[number] = Survey.of(barn, number)
  }

  climbing.tick(edit barn, number)
}

fn stir_hen(edit barn: Barn, hen: HenId) {
  is_her_turn = (barn.ticks + hen) % ticks_between_fidgets == 0
  match spots.place_of(barn.flock.spot_of(hen)) {
    :floor(column, row) if not barn.is_busy(hen) => milling.act(edit barn, hen, column, row)
    :perch(column, tier) if is_her_turn and not barn.is_busy(hen) =>
      roosting.act(edit barn, hen, Perch { column, tier })
    else => {}
  }
}
