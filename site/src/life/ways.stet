// The routes to the far perches, which are those that no shuffle reaches from a ramp that stands on
// the floor, and how much room there is along each. The routes branch, and never join again.
import shading { Vec2 }
import ../rules/spots { Spot }
import ./barn { Barn }
import ./hops { Timber }
import ./journeys { Journey }
import ./routes
import ./survey

// `from` and `onward` are the numbers of other waypoints. It's a bottleneck if it's too far from
// the last but one for a hen to slip past, so that each has to wait out the hop of the one before.
pub data Waypoint {
  spot: Spot,
  at: Vec2,
  from: Size?,
  is_bottleneck: Bool,
  onward: List<Size> = [],
  room: Int = 0,  // The empty perches from here on that no hen on a ramp is already making for.
  prospect: F32 = 0,  // The y of the highest of them.
  journey: Journey = Journey {},  // To the farthest of them.
}

// Each waypoint comes after the one that leads to it. They're stale if the timber has changed
// since. `low_rails` has, for each column of the floor, the nearest low perch that leads to room.
pub data Ways {
  last_seen: Timber? = none,
  is_stale: Bool = false,
  points: List<Waypoint> = [],
  numbers: List<Size?> = List.filled(spots.count, none),
  measured: List<Size> = [],  // The waypoints whose journeys have to be kept up to date.
  low_rails: List<Spot?> = List.filled(spots.columns, none),
}

pub fn Ways.of(barn: Barn) -> Ways {
  legs = routes.all(barn)
  is_near = survey.near_perches(barn)
  var is_needed = List.filled(spots.first_on_floor, false)
  for leg in reverse legs {
    if spots.is_perch(leg.to) and not is_near[leg.to] { is_needed[leg.to] = true }
    if is_needed[leg.to] and leg.from is some(from) { is_needed[from] = true }
  }

  var ways = Ways { last_seen: barn.reach.timber }
  for leg in legs {
    if not is_needed[leg.to] { continue }
    from = if leg.from is some(spot) { ways.numbers[spot] } else { none }
    if from is some(earlier) { ways.points[earlier].onward.push(ways.points.size) }
    ways.numbers[leg.to] = ways.points.size
    at = leg.end(barn)
    last_but_one = if from is some(earlier) { ways.points[earlier].from } else { none }
    is_bottleneck =
      last_but_one is some(number) and (at - ways.points[number].at).length() > hops.longest_slip
    ways.points.push(Waypoint { spot: leg.to, at, from, is_bottleneck })
  }

  ways.measured = journeys.worth_measuring(ways.points)
  ways
}

// The y of the highest room that a spot leads to, or none if there's no more.
pub fn Ways.prospect_from(self, spot: Spot) -> F32? {
  point = @points[try @numbers[spot]]
  if point.room > 0 { point.prospect } else { none }
}

// Works the ways out again if the timber has changed. That takes a frame or two, so it waits for a
// pause in the viewer's drag. New ways have no room until it's counted.
pub fn follow_timber(edit barn: Barn) {
  if barn.ways.last_seen != barn.reach.timber {
    barn.ways.last_seen = barn.reach.timber
    barn.ways.is_stale = true
  } else if barn.ways.is_stale {
    barn.ways = Ways.of(barn)
  }
}

// It's all counted at once, or a hen who moved meanwhile could be missed, and one too many would
// go.
pub fn count_room(edit barn: Barn) {
  for number in reverse 0..barn.ways.points.size {
    point = barn.ways.points[number]
    var room = 0, prospect: F32 = 0
    for next in point.onward {
      beyond = barn.ways.points[next]
      if beyond.room > 0 {
        (room, prospect) = (room + beyond.room, min(prospect, beyond.prospect))
      }
    }

    if spots.is_perch(point.spot) {
      if barn.flock.is_free(point.spot) { (room, prospect) = (room + 1, min(prospect, point.at.y)) }
    } else if barn.flock.hen_at(point.spot) is not none {
      room -= 1
    }

    edit counted = barn.ways.points[number]
    (counted.room, counted.prospect) = (room, prospect)
  }
}

pub fn find_low_rails(edit barn: Barn) {
  open = hops.low_perches.filter(spot => barn.ways.prospect_from(spot) is not none)
  barn.ways.low_rails = List.filled_by(
    spots.columns,
    column => open.min_by(spot => (spots.column_of(spot) - column).abs()),
  )
}
