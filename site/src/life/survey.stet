// What the hens can tell about a ramp by looking up it.
import shading { Vec2 }
import ../rules/spots
import ./barn { Barn }
import ./hen { Plumage }
import ./layout
import ./perch { Perch }
import ./ramp { Ramp }

// How far a hen will hop to reach the foot of a ramp.
pub const boarding_distance: F32 = 4

// A few stray perches don't make a ramp look any better from the floor.
const room_worth_noticing = 14

const tail_length = 40

// `room` has, for each step, the empty perches that can be reached from there or higher. `prospect`
// is the y of the highest fair share of them, or none if the hens on the ramp will fill them all.
// `turnoff` leads to better perches than the ramp's own. `crowd` counts the hens around its foot,
// and `tail` counts each plumage among those who have just gone up.
pub data Survey {
  room: List<Int> = [],
  prospect: F32? = none,
  turnoff: Turnoff? = none,
  crowd: Int = 0,
  tail: List<Int> = [0, 0, 0],
}

pub data Turnoff { step: Int, ramp: Int }

pub fn Survey.room_from(self, step: Int) -> Int { @room.get(step) else 0 }

pub fn Survey.of(barn: Barn, number: Int) -> Survey {
  ramp = barn.ramps[number] else return Survey {}
  var room = room_beside(barn, ramp)
  var prospect = prospect_of(ramp, room)
  turnoff = better_turnoff(barn, ramp, prospect else 0)
  if turnoff is some(turn) {
    for step in 0..=turn.step { room[step] += barn.surveys[turn.ramp].room_from(0) }
    prospect = barn.surveys[turn.ramp].prospect
  }

  climbers = List
    .filled_by(ramp.steps, step => barn.flock.hen_at(spots.on_ramp(number, step)))
    .filter_map(hen => hen)
  tail = Plumage.all.map(
    plumage => climbers[..min(climbers.size, tail_length)].count(
      hen => barn.hens[hen].plumage == plumage
    )
  )
  Survey {
    prospect: if room[0] > climbers.size { prospect } else { none },
    room,
    turnoff,
    crowd: crowd_at(barn, ramp.foot),
    tail,
  }
}

// From 0 to 1.
pub fn Survey.share_of(self, plumage: Plumage) -> F32 { F32(@tail[Int(plumage)]) / tail_length }

fn crowd_at(barn: Barn, foot: Vec2) -> Int {
  (column, row) = (layout.column_at(foot), layout.row_at(foot))
  var crowd = 0
  for down in -8..24 {
    for across in -9..=9 {
      if barn.flock.hen_at(spots.on_floor(column + across, row + down)) is not none { crowd += 1 }
    }
  }

  crowd
}

fn room_beside(barn: Barn, ramp: Ramp) -> List<Int> {
  // From the very top, a hen can still hop up to a rail that the ramp doesn't quite reach.
  var counted = Perch.near(ramp.top)
  var total = counted.room(barn) + counted.offset(0, 1).room(barn) + counted.offset(0, 2).room(barn)
  var room = List.filled(ramp.steps, 0)
  for step in reverse 0..ramp.steps {
    perch = Perch.near(ramp.position(step))
    if perch.tier != counted.tier or (perch.column - counted.column).abs() > 5 {
      total += perch.room(barn)
      counted = perch
    }

    room[step] = total
  }

  room
}

fn prospect_of(ramp: Ramp, room: [Int]) -> F32? {
  if room[0] == 0 { return none }
  ramp.position(try room.find_last_where(above => above >= min(room[0], room_worth_noticing))).y
}

// The other ramp has to begin higher than this one, so that hens are never sent round in a circle.
fn better_turnoff(barn: Barn, ramp: Ramp, own_prospect: F32) -> Turnoff? {
  for number, slot in barn.ramps {
    other = slot else continue
    prospect = barn.surveys[number].prospect else continue
    is_higher = prospect < own_prospect and other.foot.y < min(ramp.foot.y - 1, 0)
    if is_higher and ramp.distance_to(other.foot) < boarding_distance {
      return Turnoff { step: ramp.step_near(other.foot), ramp: number }
    }
  }

  none
}
