// The one sun that the page shows.
import ../life/sky { Sky }

pub const opening_dusk: F32 = 0.18

var overhead = Sky(opening_dusk)
pub live dusk = @overhead.dusk
pub live is_held = @overhead.is_held
pub live is_dark = @overhead.is_dark()

pub fn advance(seconds: F32) { @overhead.advance(seconds) }

pub fn move_to(wanted: F32) { @overhead.move_to(wanted) }

// On a busy page, a press may be heard well after it was made, so these go by the event's own time.
pub fn hold_or_release(press: PointerEvent) { @overhead.hold_or_release(press.time_stamp) }

pub fn rise(press: PointerEvent) { @overhead.rise(press.time_stamp) }
