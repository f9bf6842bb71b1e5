// What the hens can tell about a ramp by looking up it.
import shading { Vec2, vec2 }
import ../rules/spots
import ./barn { Barn }
import ./hen { Plumage }
import ./hops { longest_at_a_step }
import ./layout
import ./perch { Perch, longest_shuffle }
import ./ramp { Ramp }

// A few stray perches don't make a ramp look any better from the floor.
const room_worth_noticing = 14

const tail_length = 40

// `room` has, for each step, the empty perches that can be reached from there or higher, and
// `exits` has the perch to hop to, if a rail passes by. `prospect` is the y of the highest fair
// share of the room, or none if the calm hens on the ramp will fill it all, and `is_neglected`
// says that there's room and no such hen. `crowd` counts the hens around its foot, and `tail`
// counts each plumage among those who have just gone up.
pub data Survey {
  room: List<Int> = [],
  exits: List<Perch?> = [],
  prospect: F32? = none,
  is_neglected: Bool = false,
  crowd: Int = 0,
  tail: List<Int> = [0, 0, 0],
}

pub fn Survey.room_from(self, step: Int) -> Int { @room.get(step) else 0 }

// How many steps there are from this one up to the last that has room beside it.
pub fn Survey.steps_from(self, step: Int) -> Int {
  max((@room.find_last_where(above => above > 0) else 0) - step, 0)
}

pub fn Survey.of(barn: Barn, number: Int) -> Survey {
  ramp = barn.ramps[number] else return Survey {}
  exits = exits_from(barn, ramp, barn.reach.island_of_ramp(number))
  room = room_beside(ramp, exits)
  climbers = List
    .filled_by(ramp.steps, step => barn.flock.hen_at(spots.on_ramp(number, step)))
    .filter_map(hen => hen)
  tail = Plumage.all.map(
    plumage => climbers[..min(climbers.size, tail_length)].count(
      hen => barn.hens[hen].plumage == plumage
    )
  )
  calm_climbers = climbers.count(hen => barn.hens[hen].mood == :calm)
  Survey {
    is_neglected: room[0] > 0 and calm_climbers == 0,
    prospect: if room[0] > calm_climbers { prospect_of(ramp, room) } else { none },
    room,
    exits: roomiest_at_each_step(ramp, exits),
    crowd: crowd_at(barn, ramp.foot),
    tail,
  }
}

// Whether a shuffle reaches each perch from some ramp that stands on the floor.
pub fn near_perches(barn: Barn) -> List<Bool> {
  var is_near = List.filled(spots.first_step, false)
  for number, slot in barn.ramps {
    ramp = slot else continue
    if not ramp.is_grounded() { continue }
    for exit in exits_from(barn, ramp, barn.reach.island_of_ramp(number)) {
      for side in [-1, 1] {
        for distance in 0..=longest_shuffle {
          is_near[exit.perch.offset(side * distance).spot(barn) else break] = true
        }
      }
    }
  }

  is_near
}

// From 0 to 1.
pub fn Survey.share_of(self, plumage: Plumage) -> F32 { F32(@tail[Int(plumage)]) / tail_length }

fn crowd_at(barn: Barn, foot: Vec2) -> Int {
  (column, row) = (layout.column_at(foot), layout.row_at(foot))
  var crowd = 0
  for down in -8..24 {
    for across in -9..=9 {
      if barn.flock.hen_at(spots.on_floor(column + across, row + down)) is not none { crowd += 1 }
    }
  }

  crowd
}

// Where a rail comes nearest to a ramp, and how many empty perches can be reached from there.
data Exit { step: Int, perch: Perch, room: Int }

fn exits_from(barn: Barn, ramp: Ramp, island: Int) -> List<Exit> {
  var exits = List<Exit>()
  lowest = layout.tier_at(ramp.foot + longest_at_a_step)
  highest = layout.tier_at(ramp.top - longest_at_a_step)
  for tier in lowest..=highest {
    y = layout.perch_position(0, tier).y
    (low_x, high_x) = (ramp.x_at(y + longest_at_a_step), ramp.x_at(y - longest_at_a_step))
    var next = Perch.near(vec2(min(low_x, high_x) - longest_at_a_step, y))
    while next.position().x <= max(low_x, high_x) + longest_at_a_step {
      perch = nearest_in_stretch(barn, ramp, edit next) else continue
      if perch.spot(barn) is some(spot) and barn.reach.island_at(spot) != island { continue }
      exits.push(Exit { step: ramp.step_near(perch.position()), perch, room: perch.room(barn) })
    }
  }

  exits
}

// Moves `next` past a stretch of rail that's a hop from a ramp, and returns its nearest perch.
// A rail that runs alongside the ramp has several stretches, since a shuffle only goes so far.
fn nearest_in_stretch(barn: Barn, ramp: Ramp, edit next: Perch) -> Perch? {
  var nearest: Perch? = none, least_distance = longest_at_a_step
  for _ in 0..longest_shuffle {
    perch = replace(edit next, next.offset(1))
    if perch.spot(barn) is none { break }
    distance = ramp.distance_to(perch.position())
    if distance >= longest_at_a_step { break }
    if distance < least_distance { (nearest, least_distance) = (perch, distance) }
  }

  nearest
}

fn room_beside(ramp: Ramp, exits: [Exit]) -> List<Int> {
  var room = List.filled(ramp.steps, 0)
  for exit in exits { room[exit.step] += exit.room }
  for step in reverse 1..ramp.steps { room[step - 1] += room[step] }
  room
}

// A climbing hen may skip two steps, so an exit also serves the step on each side of its own.
fn roomiest_at_each_step(ramp: Ramp, exits: [Exit]) -> List<Perch?> {
  var perches: List<Perch?> = List.filled(ramp.steps, none)
  for exit in exits.sorted_by(it => it.room) {
    for step in max(exit.step - 1, 0)..min(exit.step + 2, ramp.steps) { perches[step] = exit.perch }
  }

  perches
}

fn prospect_of(ramp: Ramp, room: [Int]) -> F32? {
  if room[0] == 0 { return none }
  ramp.position(try room.find_last_where(above => above >= min(room[0], room_worth_noticing))).y
}
