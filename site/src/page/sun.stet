// The sun, which sinks by itself unless the viewer holds it, drags it or calls for the morning.
import shading { saturate }
import ../life/dusk as evening

pub const opening_dusk: F32 = 0.18
const sunrise_seconds: F32 = 5

// The hens need a little while on the floor before the next evening begins.
const daytime_seconds: F32 = 8

pub type Course = sinking | held | rising | lingering(seconds: F32)

pub var dusk = opening_dusk
pub var course = Course.sinking
pub live is_dark = @dusk >= evening.dark

pub fn advance(seconds: F32) {
  match @course {
    :sinking => @dusk = saturate(@dusk + seconds / evening.evening_seconds)
    :held => {}
    :rising => {
      @dusk = saturate(@dusk - seconds / sunrise_seconds)
      if @dusk == 0 { @course = :lingering(daytime_seconds) }
    }
    :lingering(left) => @course = if left > seconds { :lingering(left - seconds) } else { :sinking }
  }
}

pub fn move_to(wanted: F32) {
  @dusk = saturate(wanted)
  if @course != :held { @course = :sinking }
}

pub fn hold_or_release() {
  @course = if @course == :held { :sinking } else { :held }
}

pub fn rise() { @course = :rising }
