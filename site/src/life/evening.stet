// One tick of the whole barn, in which each hen who isn't busy may do one thing.
import ../rules/spots
import ./barn { Barn }
import ./climbing
import ./contests
import ./dusk
import ./milling
import ./perch { Perch }
import ./roosting
import ./survey { Survey }

const ticks_between_surveys = 4
const ticks_between_fidgets = 24

pub fn tick(edit barn: Barn) {
  // Darkness fixes the tapestry: nobody moves, and nothing is learned or forgotten.
  claim if old barn.dusk >= dusk.dark { identical(barn.flock, old barn.flock) }

  barn.ticks += 1
  time = barn.time()
  barn.falls.retain(fall => time < fall.motion.start + contests.fall_lingers)
  if barn.dusk < dusk.dark { stir(edit barn) }
}

fn stir(edit barn: Barn) {
  for number in 0..spots.most_ramps {
    if (barn.ticks + number) % ticks_between_surveys == 0 {
      barn.surveys[number] = Survey.of(barn, number)
    }

    climbing.tick(edit barn, number)
  }

  for hen in 0..barn.hens.size {
    match spots.place_of(barn.flock.spot_of(hen)) {
      :floor(column, row) => if not barn.is_busy(hen) { milling.act(edit barn, hen, column, row) }
      :perch(column, tier) => if (barn.ticks + hen) % ticks_between_fidgets == 0
          and not barn.is_busy(hen) {
        roosting.act(edit barn, hen, Perch { column, tier })
      }
      :ramp(_, _) => {}
    }
  }
}
