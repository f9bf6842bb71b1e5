// The sun's course. It sinks by itself unless the viewer holds it, moves it or calls for the
// morning.
import shading { saturate }
import ./dusk as evening

const sunrise_seconds: F32 = 5

// The hens need a little while on the floor before the next evening begins.
const daytime_seconds: F32 = 8

type Course = sinking | held | rising | lingering(seconds: F32)

// Presses are timed in milliseconds.
pub type Sky { pub readonly dusk: F32, course: Course = :sinking, morning_at: F64? = none }
  // Unless the sun is moved by hand, a sunrise goes on to the top, and a whole day follows it.
  claim every method except [move_to] {
    if old @course == :rising {
      @course == :rising or (@dusk == 0 and @course == :lingering(daytime_seconds))
    }
  }
  // Holding the sun and letting it go take it no nearer to the evening.
  claim every method except [advance, move_to, rise] {
    identical(@dusk, old @dusk) and identical(@course, old @course)
  }

pub fn Sky.new(dusk: F32) -> Sky { Sky { dusk } }

pub fn Sky.is_held(self) -> Bool { @course == :held }

pub fn Sky.advance(edit self, seconds: F32) {
  claim if (old self).is_held() { identical(self, old self) }

  match @course {
    :sinking => @dusk = saturate(@dusk + seconds / evening.evening_seconds)
    :held => {}
    :rising => {
      @dusk = saturate(@dusk - seconds / sunrise_seconds)
      if @dusk == 0 { @course = :lingering(daytime_seconds) }
    }
    :lingering(left) => @course = if left > seconds { :lingering(left - seconds) } else { :sinking }
  }
}

pub fn Sky.move_to(edit self, wanted: F32) {
  @dusk = saturate(wanted)
  if @course != :held { @course = :sinking }
}

pub fn Sky.hold_or_release(edit self, pressed_at: F64) {
  // A press within half a second of Morning is part of that one. Any other holds or lets go.
  claim (@is_held() == (old self).is_held())
    == (@morning_at is some(morning) and pressed_at - morning <= 500)

  @course = if @course == :held { :sinking } else { :held }
}

pub fn Sky.rise(edit self, pressed_at: F64) {
  claim @course == :rising and not @is_held() and identical(@morning_at, some(pressed_at))

  (@course, @morning_at) = (:rising, pressed_at)
}
