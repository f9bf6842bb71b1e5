// The barn and everything in it.
import random { Rng }
import shading { Vec2 }
import ../rules/flock { Flock }
import ../rules/grain { Grain }
import ../rules/spots { HenId, Spot }
import ./contests { Fall }
import ./hen { Hen }
import ./layout
import ./motion { Motion }
import ./ramp { Ramp }
import ./survey { Survey }

pub const ticks_a_second = 8
pub const tick_seconds: F32 = 1 / F32(ticks_a_second)

// A ramp's number is its place in `ramps` and in `surveys`.
pub data Barn {
  flock: Flock,
  hens: List<Hen>,
  ramps: List<Ramp?> = List.filled(spots.most_ramps, none),
  surveys: List<Survey> = List.filled(spots.most_ramps, Survey {}),
  grain: Grain = Grain(),
  rng: Rng,
  ticks: Int = 0,
  dusk: F32 = 0,
  falls: List<Fall> = [],
  contests: Int = 0,
  longest_ripple: Int = 0,
}

// A barn with no rails or ramps, whose hens are scattered over the floor.
pub fn Barn.new(seed: Int, hen_count: Int = spots.flock_size) -> Barn {
  var rng = random.new(seed)
  var places =
    List.filled_by(spots.count - spots.first_on_floor, k => Spot(spots.first_on_floor + k))
  rng.shuffle(edit places)
  places.truncate(hen_count)

  positions = places.map(spot => {
    :floor(column, row) = spots.place_of(spot) else panic("a hen began off the floor")
    layout.floor_position(column, row)
  })

  plumages = hen.plumages(positions, seed)
  hens = List.filled_by(hen_count, id => Hen(id, positions[id], plumages[id]))
  Barn { flock: Flock(places), hens, rng }
}

// In seconds.
pub fn Barn.time(self) -> F32 { F32(@ticks) * tick_seconds }

pub fn Barn.ramp(self, number: Int) -> Ramp { @ramps[number] else panic("there's no such ramp") }

// Whether she'll still be in the middle of something well into this tick.
pub fn Barn.is_busy(self, hen: HenId) -> Bool {
  @hens[hen].motion.end() > @time() + tick_seconds / 4
}

pub fn Barn.is_sleepy(self, hen: HenId) -> Bool { @dusk >= @hens[hen].bedtime }

pub fn Barn.is_hungry(self, hen: HenId) -> Bool { @time() >= @hens[hen].full_until }

pub fn Barn.are_alike(self, hen: HenId, other: HenId) -> Bool {
  @hens[hen].plumage == @hens[other].plumage
}

pub fn Barn.position(self, spot: Spot) -> Vec2 {
  match spots.place_of(spot) {
    :perch(column, tier) => layout.perch_position(column, tier)
    :ramp(number, step) => @ramp(number).position(step)
    :floor(column, row) => layout.floor_position(column, row)
  }
}

pub fn Barn.position_of(self, hen: HenId) -> Vec2 { @position(@flock.spot_of(hen)) }

// Moves a hen if the spot is free, and returns whether it was.
pub fn Barn.go(
  edit self,
  hen: HenId,
  to: Spot,
  walk_seconds: F32 = tick_seconds,
) -> ignorable Bool {
  if not @flock.move(hen, to) { return false }
  @catch_up(hen, walk_seconds: walk_seconds)
  true
}

pub fn Barn.trade(edit self, one: HenId, other: HenId, walk_seconds: F32) {
  @flock.trade(one, other)
  @catch_up(one, walk_seconds: walk_seconds)
  @catch_up(other, walk_seconds: walk_seconds)
}

// Sends a hen's body after the spot that the rules have just given her. She walks if it's near.
pub fn Barn.catch_up(edit self, hen: HenId, delay: F32 = 0, walk_seconds: F32 = tick_seconds) {
  (from, to) = (@hens[hen].motion.position(@time()), @position_of(hen))
  @hens[hen].motion = if (to - from).length() < 2.6 {
    Motion.walk(from, to, @time() + delay, walk_seconds)
  } else {
    Motion.flutter(from, to, @time() + delay)
  }

  @hens[hen].face(to)
}

// A spot on the floor below a point, which is free if a few tries can find one that is. The higher
// a hen starts, the farther she glides from the wall.
pub fn Barn.floor_below(edit self, at: Vec2) -> Spot {
  row = (at.y * -0.62).to_int_clamped(0, spots.floor_rows - 1)
  column = layout.column_at(at)
  for spread in 2..30 {
    tried =
      spots.on_floor(column + @rng.between(-spread, spread), row + @rng.between(-spread, spread))
    if tried is some(spot) and @flock.is_free(spot) { return spot }
  }

  layout.floor_near(at)
}
