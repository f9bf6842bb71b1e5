import random { Rng }
import shading { Vec2, vec2 }
import ../rules/spots { HenId, Spot }
import ./barn { Barn, tick_seconds, ticks_a_second }
import ./carpentry { Stroke }
import ./dusk
import ./evening
import ./perch { Perch }

// A bare barn in which every hen is sleepy.
pub fn barn_at_bedtime(hen_count: Int) -> Barn { Barn(1, hen_count: hen_count, dusk: 0.6) }

pub fn run_for(edit barn: Barn, seconds: Int) {
  for _ in 0..seconds * ticks_a_second { evening.tick(edit barn) }
}

// The sun sinks by itself from where it is. `look` is called after each tick.
pub fn run_until_dark(edit barn: Barn, look: fn(Barn)) {
  while barn.dusk < dusk.dark {
    evening.tick(edit barn)
    barn.dusk += tick_seconds / dusk.evening_seconds
    look(barn)
  }
}

// Takes a barn to where the page opens.
pub fn give_head_start(edit barn: Barn) {
  barn.dusk = 0.18
  run_for(edit barn, 20)
}

// As the page opens with a roost that it has kept, and is left alone.
pub fn run_evening(edit barn: Barn, look: fn(Barn)) {
  give_head_start(edit barn)
  run_until_dark(edit barn, look)
}

pub fn hens_where(barn: Barn, is_wanted: fn(HenId) -> Bool) -> List<HenId> {
  List.filled_by(barn.hens.size, hen => HenId(hen)).filter(is_wanted)
}

pub fn perch_at(column: Int, tier: Int) -> Spot {
  spots.perch(column, tier) else panic("that's outside the barn")
}

pub fn add_rail(edit barn: Barn, tier: Int, first_column: Int, length: Int) {
  barn.add_perches(List.filled_by(length, k => perch_at(first_column + k, tier)))
}

pub fn add_ramp(edit barn: Barn, from: Vec2, to: Vec2) {
  expect carpentry.add_ramp(edit barn, carpentry.fitted_ramp(from, to) else panic("it won't fit"))
}

// If the perch is out of reach, she gets there by a ladder, which is then taken away.
pub fn seat(edit barn: Barn, hen: HenId, column: Int, tier: Int) {
  if barn.go(hen, perch_at(column, tier)) { return }
  ladder = List
    .filled_by(tier, rung => perch_at(column, rung))
    .filter(spot => not barn.flock.roost.is_built[spot])
  barn.add_perches(ladder)
  expect barn.go(hen, perch_at(column, tier))
  barn.remove_perches(ladder)
}

pub fn count_on_tier(barn: Barn, tier: Int) -> Int {
  hens_where(barn, hen => Perch.of(barn, hen)?.tier == tier).size
}

// Fills every spot on the floor in these columns, with the last hens who are standing elsewhere.
pub fn pack_floor(edit barn: Barn, first_column: Int, width: Int) {
  var spare = hens_where(
    barn,
    hen => spots.place_of(barn.flock.spot_of(hen)) is :floor(column, _)
      and not (first_column <= column < first_column + width),
  )
  for column in first_column..first_column + width {
    for row in 0..spots.floor_rows {
      spot = spots.on_floor(column, row) else panic("that's outside the barn")
      if barn.flock.is_free(spot) { barn.go(spare.pop() else panic("too few hens"), spot) }
    }
  }
}

// Strokes and ramps every which way. Each begins near where an earlier one ended, or just misses
// it.
pub fn scribble(edit barn: Barn, edit rng: Rng) {
  var ends: List<Vec2> = [vec2(F32(rng.between(-60, 60)), -3)]
  for _ in 0..10 {
    miss = vec2(F32(rng.float()), F32(rng.float())) * 7 - 3.5
    from = ends[ends.size - 1 - rng.below(min(ends.size, 2))] + miss
    to = vec2(
      from.x * 0.8 + F32(rng.between(-30, 30)),
      min(from.y + F32(rng.between(-24, 14)), -10),
    )
    if rng.chance(0.5) {
      carpentry.lay_rails(edit barn, Stroke { from, to, radius: 0.72 + F32(rng.float()) })
    } else if carpentry.fitted_ramp(from, to) is some(ramp) {
      carpentry.add_ramp(edit barn, ramp)
    }

    ends.push(to)
  }
}
