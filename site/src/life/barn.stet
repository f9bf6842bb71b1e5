// The barn and everything in it. Other modules can read the flock, the ramps and the grain, but
// can only change them through the methods here.
import random { Rng }
import shading { Vec2 }
import ../rules/flock { Flock, Outcome }
import ../rules/grain { Grain }
import ../rules/roost
import ../rules/spots { HenId, Spot }
import ./contests { Fall }
import ./hen { Hen }
import ./hops { Timber }
import ./layout
import ./motion { Motion }
import ./ramp { Ramp }
import ./reach { Reach }
import ./survey { Survey }
import ./ways { Ways }

pub const ticks_a_second = 8
pub const tick_seconds: F32 = 1 / F32(ticks_a_second)

// A quick hop takes no longer than this, however far it goes.
const quick_seconds = 2 * tick_seconds

// A ramp's number is its place in `ramps` and in `surveys`. Nobody reads a missing ramp's survey.
pub type Barn {
  pub readonly flock: Flock,
  pub hens: List<Hen>,
  pub readonly ramps: List<Ramp?>,
  pub readonly reach: Reach,
  pub surveys: List<Survey> = List.filled(spots.most_ramps, Survey {}),
  pub ways: Ways = Ways {},
  pub readonly grain: Grain = Grain(),
  pub rng: Rng,
  pub ticks: Int = 0,
  pub dusk: F32,
  pub falls: List<Fall> = [],
  pub contests: Int = 0,
  pub longest_ripple: Int = 0,
} where ramps.size == spots.most_ramps and hens.size == flock.roost.spot_of.size
  // The steps that hens can stand on are exactly those of the ramps that are drawn.
  claim every spot in spots.first_step..spots.first_on_floor {
    @flock.roost.is_built[spot] == is_on_a_ramp(@ramps, spot)
  }
  // What's within reach is always worked out from the timber as it is now.
  claim @reach.timber.is_built == @flock.roost.is_built and identical(@reach.timber.ramps, @ramps)
  // No hen gets onto timber that's out of reach, except from timber that's joined to it.
  claim every method {
    every hen, was in old @flock.roost.spot_of {
      now = @flock.spot_of(hen)
      not @reach.is_cut_off(now) or @reach.island_at(now) == @reach.island_at(was)
    }
  }
  // These keep any method here from swapping in another flock, or other grain.
  claim every method { @flock.size() == (old @flock).size() }
  claim every method except [challenge, befriend] {
    identical(@flock.memories, old @flock.memories)
  }
  claim every method except [add_perches, remove_perches, add_ramp, remove_ramp] {
    @flock.roost.is_built == old @flock.roost.is_built and identical(@reach, old @reach)
  }
  claim every method except [add_ramp, remove_ramp] { identical(@ramps, old @ramps) }
  claim every method except [scatter_grain, eat_kernel] { identical(@grain, old @grain) }

spec fn is_on_a_ramp(ramps: [Ramp?], spot: Spot) -> Bool {
  spots.place_of(spot) is :ramp(number, step) and ramps[number] is some(ramp) and step < ramp.steps
}

// Nothing has been put up. A hen whose perch or step has gone is on the floor, and every other hen
// is where she was.
pub spec fn only_takes_down(was: Flock, now: Flock) -> Bool {
  now.size() == was.size()
    and (every spot in 0..spots.count { was.roost.is_built[spot] or not now.roost.is_built[spot] })
    and every hen, spot in was.roost.spot_of {
      if now.roost.is_built[spot] {
        now.spot_of(hen) == spot
      } else {
        spots.is_floor(now.spot_of(hen))
      }
    }
}

// What one hen's turn may cost the others. If another hen has lost her place on the rails, then
// this one has that very perch, a contest has been counted, and both have just recorded it. Nor is
// the loser one that this hen remembered losing to.
pub spec fn unseats_only_by_contest(was: Barn, now: Barn, hen: HenId) -> Bool {
  now.flock.size() == was.flock.size() and every other, spot in was.flock.roost.spot_of {
    if other != hen and spots.is_perch(spot) and not spots.is_perch(now.flock.spot_of(other)) {
      now.flock.hen_at(spot) == hen
        and now.contests == was.contests + 1
        and flock.is_one_meeting(
          was.flock.memories, now.flock.memories, hen, :beat, other, :lost_to,
        )
        and flock.remembers(now.flock.memories, other, hen, :lost_to)
        and not flock.remembers(was.flock.memories, hen, other, :lost_to)
    }
  }
}

pub spec fn keeps_memories(was: Barn, now: Barn) -> Bool {
  identical(now.flock.memories, was.flock.memories)
}

// Every hen has the same spot, memories, feathers and motion, and the light is the same.
pub spec fn is_undisturbed(was: Barn, now: Barn) -> Bool {
  identical(now.flock, was.flock)
    and identical(now.hens, was.hens)
    and identical(now.dusk, was.dusk)
}

// A barn with no rails or ramps, whose hens are scattered over the floor.
pub fn Barn.new(seed: Int, hen_count: Int = spots.flock_size, dusk: F32 = 0) -> Barn {
  claim result.flock.size() == hen_count

  var rng = random.new(seed)
  var places =
    List.filled_by(spots.count - spots.first_on_floor, k => Spot(spots.first_on_floor + k))
  rng.shuffle(edit places)
  places.truncate(hen_count)

  positions = places.map(spot => {
    :floor(column, row) = spots.place_of(spot) else panic("a hen began off the floor")
    layout.floor_position(column, row)
  })

  plumages = hen.plumages(positions, seed)
  hens = List.filled_by(hen_count, id => Hen(id, positions[id], plumages[id]))
  flock = Flock(places)
  ramps: List<Ramp?> = List.filled(spots.most_ramps, none)
  Barn { reach: reach_of(flock, ramps), flock, hens, ramps, rng, dusk }
}

fn reach_of(flock: Flock, ramps: [Ramp?]) -> Reach {
  Reach.of(Timber { is_built: flock.roost.is_built, ramps })
}

// In seconds.
pub fn Barn.time(self) -> F32 { F32(@ticks) * tick_seconds }

pub spec fn Barn.has_ramp(self, number: Int) -> Bool {
  0 <= number < spots.most_ramps and @ramps[number] is not none
}

pub fn Barn.ramp(self, number: Int) -> Ramp {
  proved require @has_ramp(number)
  claim never panics

  @ramps[number] else panic("there's no such ramp")
}

// The y of the highest room, near or far, that a step of a ramp leads to.
pub fn Barn.prospect_from(self, number: Int, step: Int) -> F32? {
  near = @surveys[number].prospect
  far = @ways.prospect_from(spots.on_ramp(number, step)) else return near
  min(near else far, far)
}

// Whether she'll still be in the middle of something well into this tick.
pub fn Barn.is_busy(self, hen: HenId) -> Bool {
  @hens[hen].motion.end() > @time() + tick_seconds / 4
}

pub fn Barn.is_sleepy(self, hen: HenId) -> Bool { @dusk >= @hens[hen].bedtime }

pub fn Barn.is_hungry(self, hen: HenId) -> Bool { @time() >= @hens[hen].full_until }

pub fn Barn.is_cut_off(self, hen: HenId) -> Bool { @reach.is_cut_off(@flock.spot_of(hen)) }

pub fn Barn.can_get_to(self, hen: HenId, spot: Spot) -> Bool {
  @reach.leads(@flock.spot_of(hen), spot)
}

// Neither is cut off from the other.
pub spec fn Barn.are_together(self, hen: HenId, other: HenId) -> Bool {
  @reach.island_at(@flock.spot_of(hen)) == @reach.island_at(@flock.spot_of(other))
}

pub fn Barn.are_alike(self, hen: HenId, other: HenId) -> Bool {
  @hens[hen].plumage == @hens[other].plumage
}

pub fn Barn.position(self, spot: Spot) -> Vec2 {
  proved require @flock.roost.is_built[spot]
  claim never panics

  match spots.place_of(spot) {
    :perch(column, tier) => layout.perch_position(column, tier)
    :ramp(number, step) => @ramp(number).position(step)
    :floor(column, row) => layout.floor_position(column, row)
  }
}

pub fn Barn.position_of(self, hen: HenId) -> Vec2 {
  require hen < @hens.size
  claim never panics

  @position(@flock.spot_of(hen))
}

// Moves a hen if the spot is free and she can get to it, and returns whether she went.
pub fn Barn.go(
  edit self,
  hen: HenId,
  to: Spot,
  walk_seconds: F32 = tick_seconds,
  delay: F32 = 0,
) -> ignorable Bool {
  require hen < @hens.size
  claim result == ((old @flock).is_free(to) and (old self).can_get_to(hen, to))
  claim if result { @flock.spot_of(hen) == to } else { identical(self, old self) }
  claim roost.moves_only(old @flock.roost, @flock.roost, hen, hen)

  // Nobody is made to wait in the air.
  claim if (old @hens)[hen].motion.is_in_the_air(@time()) { @hens[hen].motion.start <= @time() }

  if not (@flock.is_free(to) and @can_get_to(hen, to) and @flock.move(hen, to)) { return false }
  @catch_up(hen, delay, walk_seconds)
  true
}

// The same, where others are waiting their turn. Nobody can follow her until she has landed, so a
// slow flutter would hold up the whole file.
pub fn Barn.go_quickly(edit self, hen: HenId, to: Spot) -> ignorable Bool {
  if not @go(hen, to) { return false }
  edit motion = @hens[hen].motion
  motion.seconds = min(motion.seconds, quick_seconds)
  true
}

pub fn Barn.trade(edit self, one: HenId, other: HenId, walk_seconds: F32) {
  proved require spots.is_perch(@flock.spot_of(one)) == spots.is_perch(@flock.spot_of(other))
  proved require @are_together(one, other)

  @flock.trade(one, other)
  @catch_up(one, walk_seconds: walk_seconds)
  @catch_up(other, walk_seconds: walk_seconds)
}

// Only `contests.hold` may call this, since that sends both bodies where the contest leaves them.
pub fn Barn.challenge(
  edit self,
  hen: HenId,
  rival: HenId,
  is_stronger: Bool,
  landing: Spot,
) -> Outcome {
  proved require if is_stronger { @are_together(hen, rival) and not @reach.is_cut_off(landing) }
  claim (result == :dares_not) == flock.remembers(old @flock.memories, hen, rival, :lost_to)
  claim if result != :dares_not {
    (result == :won)
      == (is_stronger and not flock.remembers(old @flock.memories, rival, hen, :beat))
  }

  @flock.challenge(hen, rival, is_stronger, landing)
}

pub fn Barn.befriend(edit self, hen: HenId, other: HenId) {
  claim if flock.either_remembers_a_contest(old @flock.memories, hen, other) {
    keeps_memories(old self, self)
  } else {
    flock.is_one_meeting(old @flock.memories, @flock.memories, hen, :friend, other, :friend)
  }

  @flock.befriend(hen, other)
}

pub fn Barn.add_perches(edit self, perches: [Spot]) {
  proved require perches.all(spots.is_perch)
  claim @flock.roost.spot_of == old @flock.roost.spot_of
  claim every spot in 0..spots.count {
    @flock.roost.is_built[spot] == ((old @flock).roost.is_built[spot] or perches.has(spot))
  }

  if perches.all(spot => @flock.roost.is_built[spot]) { return }
  for spot in perches { @flock.build(spot) }
  @reach = reach_of(@flock, @ramps)
}

pub fn Barn.remove_perches(edit self, perches: [Spot]) {
  proved require perches.all(spots.is_perch)
  claim never panics
  claim only_takes_down(old @flock, @flock)
  claim every spot in 0..spots.count {
    @flock.roost.is_built[spot] == ((old @flock).roost.is_built[spot] and not perches.has(spot))
  }

  if not perches.any(spot => @flock.roost.is_built[spot]) { return }
  var evicted = List<HenId>()
  for spot in perches {
    invariant every hen in evicted { hen < @hens.size }

    at = layout.perch_position(spots.column_of(spot), spots.tier_of(spot))
    if take_down(edit @flock, edit @rng, spot, at) is some(hen) { evicted.push(hen) }
  }

  @reach = reach_of(@flock, @ramps)
  for hen in evicted { @catch_up(hen) }
}

pub fn Barn.add_ramp(edit self, number: Int, ramp: Ramp) {
  proved require 0 <= number < spots.most_ramps and @ramps[number] is none
  claim identical(@ramps[number], some(ramp))
  claim every other in 0..spots.most_ramps {
    other == number or identical(@ramps[other], (old @ramps)[other])
  }

  claim @flock.roost.spot_of == old @flock.roost.spot_of

  spec first = spots.on_ramp(number, 0)
  for step in 0..ramp.steps {
    invariant every spot in 0..spots.count {
      @flock.roost.is_built[spot]
        == ((old @flock).roost.is_built[spot] or first <= spot < first + step)
    }

    @flock.build(spots.on_ramp(number, step))
  }

  @ramps[number] = ramp
  @reach = reach_of(@flock, @ramps)

  // Until its next turn to be surveyed, hens would go by the last ramp that had this number.
  @surveys[number] = Survey.of(self, number)
}

pub fn Barn.remove_ramp(edit self, number: Int) {
  require 0 <= number < spots.most_ramps
  claim never panics
  claim @ramps[number] is none
  claim every other in 0..spots.most_ramps {
    other == number or identical(@ramps[other], (old @ramps)[other])
  }

  claim only_takes_down(old @flock, @flock)

  ramp = @ramps[number] else return
  var evicted = List<HenId>()
  spec first = spots.on_ramp(number, 0)
  for step in 0..ramp.steps {
    invariant every spot in 0..spots.count {
      @flock.roost.is_built[spot]
        == ((old @flock).roost.is_built[spot] and not first <= spot < first + step)
    }

    invariant only_takes_down(old @flock, @flock)
    invariant every hen in evicted { hen < @hens.size }

    spot = spots.on_ramp(number, step)
    if take_down(edit @flock, edit @rng, spot, ramp.position(step)) is some(hen) {
      evicted.push(hen)
    }
  }

  @ramps[number] = none
  @reach = reach_of(@flock, @ramps)
  for hen in evicted { @catch_up(hen) }
}

// Takes away a perch or a step, and returns whoever stood there. It isn't a method, because a
// barn with half of a ramp gone doesn't keep its claims.
fn take_down(edit flock: Flock, edit rng: Rng, spot: Spot, at: Vec2) -> HenId? {
  evicted = flock.hen_at(spot)
  flock.dismantle(spot, if evicted is none { spot } else { free_floor_below(flock, edit rng, at) })
  evicted
}

// Returns false if there are too many heaps already.
pub fn Barn.scatter_grain(edit self, spot: Spot, height: Int) -> Bool {
  proved require spots.is_floor(spot)
  claim result == (old @grain.heaps.size < grain.most_heaps) and @grain.eaten == old @grain.eaten
  claim @grain.scattered == old @grain.scattered + (if result { grain.handful } else { 0 })

  @grain.scatter(spot, @ticks, height)
}

pub fn Barn.eat_kernel(edit self, heap: Size) {
  claim @grain.eaten == old @grain.eaten + 1 and @grain.scattered == old @grain.scattered

  @grain.peck(heap)
}

// Sends a hen's body after the spot that the rules have just given her. She walks if it's near.
fn Barn.catch_up(edit self, hen: HenId, delay: F32 = 0, walk_seconds: F32 = tick_seconds) {
  (from, to) = (@hens[hen].motion.position(@time()), @position_of(hen))
  start = if @hens[hen].motion.is_in_the_air(@time()) { @time() } else { @time() + delay }
  @hens[hen].motion = if (to - from).length() < 2.6 {
    Motion.walk(from, to, start, walk_seconds)
  } else {
    Motion.flutter(from, to, start)
  }

  @hens[hen].face(to)
}

// A free spot on the floor below a point, or at the edge of the crowd that's there. The higher a
// hen starts, the farther she glides from the wall.
pub fn Barn.floor_below(edit self, at: Vec2) -> Spot { free_floor_below(@flock, edit @rng, at) }

fn free_floor_below(flock: Flock, edit rng: Rng, at: Vec2) -> Spot {
  claim spots.is_floor(result) and flock.is_free(result)

  row = (at.y * -0.62).to_int_clamped(0, spots.floor_rows - 1)
  column = layout.column_at(at)
  for spread in 2..30 {
    tried =
      spots.on_floor(column + rng.between(-spread, spread), row + rng.between(-spread, spread))
    if tried is some(spot) and flock.is_free(spot) { return spot }
  }

  flock.roost.landing(layout.floor_near(at))
}
