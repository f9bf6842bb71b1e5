// The sun, which sinks by itself unless the viewer holds it, moves it or calls for the morning.
import shading { saturate }
import ./dusk { dark, evening_seconds }

const sunrise_seconds: F32 = 5

// The hens need a little while on the floor before the next evening begins.
const daytime_seconds: F32 = 8

const double_press_ms = 500.0

type Course = sinking | rising | lingering(seconds: F32)

// A sun that's held keeps its course for when it's let go. Presses are timed in milliseconds.
pub type Sky {
  pub readonly dusk: F32,
  pub readonly is_held: Bool = false,
  course: Course = :sinking,
  morning_at: F64? = none,
}
  // Unless the sun is moved by hand, a sunrise goes on to the top, and a whole day follows it.
  claim every method except [move_to] {
    if old @course == :rising {
      @course == :rising or (@dusk == 0 and @course == :lingering(daytime_seconds))
    }
  }
  // Holding the sun and letting it go take it no nearer to the evening.
  claim every method except [advance, move_to, rise] {
    identical(@dusk, old @dusk) and identical(@course, old @course)
  }
  claim every method except [rise] { identical(@morning_at, old @morning_at) }
  claim every method except [hold_or_release, rise] { @is_held == old @is_held }

pub fn Sky.new(dusk: F32) -> Sky { Sky { dusk } }

pub fn Sky.is_dark(self) -> Bool { @dusk >= dark }

pub fn Sky.advance(edit self, seconds: F32) {
  claim if old @is_held { identical(self, old self) }

  if @is_held { return }
  match @course {
    :sinking => @dusk = saturate(@dusk + seconds / evening_seconds)
    :rising => {
      @dusk = saturate(@dusk - seconds / sunrise_seconds)
      if @dusk == 0 { @course = :lingering(daytime_seconds) }
    }
    :lingering(left) => @course = if left > seconds { :lingering(left - seconds) } else { :sinking }
  }
}

pub fn Sky.move_to(edit self, wanted: F32) { (@dusk, @course) = (saturate(wanted), :sinking) }

pub fn Sky.hold_or_release(edit self, pressed_at: F64) {
  // A press within half a second of Morning is part of that one. Any other holds or lets go.
  claim (@is_held == old @is_held) == (@morning_at is some(morning) and pressed_at - morning <= 500)

  // Hold sun takes Morning's place at once, so it gets the second half of a double click.
  if @morning_at is some(morning) and pressed_at - morning <= double_press_ms { return }
  @is_held = not @is_held
}

pub fn Sky.rise(edit self, pressed_at: F64) {
  claim @course == :rising and not @is_held and identical(@morning_at, some(pressed_at))

  (@course, @is_held, @morning_at) = (:rising, false, pressed_at)
}
