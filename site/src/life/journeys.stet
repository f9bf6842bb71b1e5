// How long a sitter reckons that the way to an empty perch would take, and whether she has time.
import ../rules/spots { Spot }
import ./barn { Barn }
import ./dusk
import ./ramp { step_length }
import ./ways { Waypoint, Ways }

// She reckons on this pace along a ramp, which allows for hold-ups.
const widths_a_second: F32 = 5
const steps_a_second = widths_a_second / step_length

// From a waypoint to the farthest room that it leads to.
pub data Journey {
  steps: Int = 0,            // The steps of ramps on the way. Any in a queue counts twice.
  past_bottleneck: Int = 0,  // The most empty perches that lie beyond any one bottleneck.
}

// Whether this is a step from which a sitter would get to the farthest room by the last call, if
// the sun is left to sink. Every sitter asks before she gives up her perch for a ramp.
pub fn has_time_for_ramp(barn: Barn, spot: Spot) -> Bool {
  :ramp(number, step) = spots.place_of(spot) else return false
  to_near_room = barn.surveys[number].steps_from(step)
  to_far_room = if barn.ways.numbers[spot] is some(point) {
    barn.ways.points[point].journey.steps
  } else {
    0
  }

  seconds_left = (dusk.last_call - barn.dusk) * dusk.evening_seconds
  F32(max(to_near_room, to_far_room)) / steps_a_second <= seconds_left
}

// The numbers of the waypoints that are at or before a step or a bottleneck, farthest first. From
// any other, the journey is always nothing, and in a large roost that's nearly all of them.
pub fn worth_measuring(points: [Waypoint]) -> List<Size> {
  var is_before_one = List.filled(points.size, false), numbers = List<Size>()
  for number, point in reverse points {
    if is_before_one[number] or point.is_bottleneck or not spots.is_perch(point.spot) {
      numbers.push(number)
      if point.from is some(from) { is_before_one[from] = true }
    }
  }

  numbers
}

// Call this once the room has been counted, and before anyone moves.
pub fn measure_all(edit ways: Ways) {
  for number in ways.measured {
    point = ways.points[number]
    var steps = 0, past_bottleneck = 0, room = 0
    for next in point.onward {
      beyond = ways.points[next]
      if beyond.room <= 0 { continue }
      room += beyond.room
      steps = max(steps, beyond.journey.steps)
      past_bottleneck = max(past_bottleneck, room_past_bottleneck(beyond))
    }

    // A hop takes as long as two steps, so the file backs up if most of it has to wait for one.
    if not spots.is_perch(point.spot) {
      steps += if past_bottleneck * 2 > room { 2 } else { 1 }
    }

    edit journey = ways.points[number].journey
    (journey.steps, journey.past_bottleneck) = (steps, past_bottleneck)
  }
}

// For a hen who has yet to get to this waypoint.
fn room_past_bottleneck(point: Waypoint) -> Int {
  if point.is_bottleneck { point.room } else { point.journey.past_bottleneck }
}
