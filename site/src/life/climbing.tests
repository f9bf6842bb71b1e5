import random
import shading { Vec2, vec2 }
import ./feeding
import ./helpers { add_rail, add_ramp, barn_at_bedtime, hens_where, run_for, seat }
import ./layout
import ./tally { Tally }

// Seven rails of 20 perches, which are drawn from x = -10 to 10, with an upright ramp at `x`.
fn seated_in_patch(x: F32) -> Int {
  var barn = barn_at_bedtime(spots.flock_size)
  for tier in 15..22 { add_rail(edit barn, tier, 94, 20) }
  add_ramp(edit barn, vec2(x, 5), vec2(x, -38))
  run_for(edit barn, 60)
  Tally.of(barn).perched
}

test "a ramp that misses a patch of rails by two and a half widths fills it in a minute" {
  set_time_limit(5m)
  expect seated_in_patch(each(-12.5, 12.5)) >= 125
}

test "a ramp that misses it by eight widths seats nobody" {
  set_time_limit(5m)
  expect seated_in_patch(each(-18, 18)) == 0
}

const junction = vec2(0, -20)

// From a line to the nearest point of a rail, which is drawn half a width past its end perches.
fn gap_between(from: Vec2, to: Vec2, first: Perch, length: Int) -> F32 {
  left = layout.perch_position(first.column, first.tier) - vec2(0.5, 0)
  gaps = List.filled_by(1001, k => {
    at = from.mix(to, F32(k) / 1000)
    (at - vec2(at.x.clamp(left.x, left.x + F32(length)), left.y)).length()
  })

  gaps.min() else panic("the line has no points")
}

// One ramp leads from the floor to the junction, and another from there to `top`.
fn seconds_to_fill(top: Vec2, first: Perch, length: Int) -> F32 {
  var barn = barn_at_bedtime(600)

  // Hens who only want a fight would crowd the ramps, and make the last perches look spoken for.
  for edit hen in barn.hens { hen.pluck = 0 }
  add_rail(edit barn, first.tier, first.column, length)
  add_ramp(edit barn, vec2(0, 5), junction)
  add_ramp(edit barn, junction, top)
  while Tally.of(barn).perched < length and barn.time() < 60 { run_for(edit barn, 1) }
  barn.time()
}

test "a rail within three widths of any ramp, on any side, fills as soon as one that it touches" {
  set_time_limit(10m)
  top = each(vec2(0, -60), vec2(30, -55), vec2(-45, -50), vec2(70, -28), vec2(-70, -20))
  (across, up) = each((-1, 0), (1, 0), (0, 1), (-1, 1), (1, -1))
  length = each(1, 4, 20)

  // The rail begins across the ramp, and is slid away for as long as it's within three widths.
  touching = Perch.near(junction.mix(top, 0.7)).offset(-length / 2)
  var missed = touching
  while gap_between(junction, top, missed.offset(across, up), length) <= 3 {
    missed = missed.offset(across, up)
  }

  if_touching = seconds_to_fill(top, touching, length)
  expect if_touching < 30 and seconds_to_fill(top, missed, length) <= if_touching + 6
}

test "a ramp that passes between two patches fills both alike" {
  var barn = barn_at_bedtime(100)
  for tier in 15..22 {
    for first_column in [81, 107] { add_rail(edit barn, tier, first_column, 20) }
  }

  add_ramp(edit barn, vec2(0, 5), vec2(0, -38))
  run_for(edit barn, 60)
  expect hens_where(barn, hen => Perch.of(barn, hen) is some(it) and it.column < 104).size >= 40
  expect hens_where(barn, hen => Perch.of(barn, hen) is some(it) and it.column > 104).size >= 40
}

// Of 400 tries by a cross hen on an upright ramp at `x`, at a full rail from x = -10 to 10.
fn fights_picked(x: F32) -> Int {
  var barn = barn_at_bedtime(21)
  add_rail(edit barn, 20, 94, 20)
  for hen in 1..=20 { seat(edit barn, hen, 93 + hen, 20) }
  add_ramp(edit barn, vec2(x, 5), vec2(x, -40))
  step = barn.ramp(0).step_near(barn.position_of(1))
  expect barn.go(0, spots.on_ramp(0, step))
  barn.ticks += 100
  List.filled_by(400, seed => seed).sum(seed => {
    var tried = copy barn
    tried.rng = random.new(seed)
    insist(edit tried, 0, 0, step)
    tried.contests
  })
}

test "a cross hen picks a fight across a near miss as readily as where the ramp meets the rail" {
  side: F32 = each(-1, 1)
  if_touching = fights_picked(side * 9.5)
  expect if_touching > 150 and fights_picked(side * 13) == if_touching
}

// Twenty hens are on a ramp that has just been cut off, with a rail of five perches beside it.
fn stranded_hens() -> Barn {
  var barn = barn_at_bedtime(20)
  add_ramp(edit barn, vec2(-10, 5), junction)
  add_ramp(edit barn, junction, vec2(0, -60))
  add_rail(edit barn, 30, 105, 5)
  for hen in 0..20 { expect barn.go(hen, spots.on_ramp(1, hen * 2)) }
  barn.remove_ramp(0)
  run_for(edit barn, 20)
  barn
}

test "hens who are cut off on a ramp take what perches it has, and the rest stay until morning" {
  var barn = stranded_hens()
  expect Tally.of(barn).perched == 5 and Tally.of(barn).climbing == 15
  barn.dusk = 0
  run_for(edit barn, 5)
  expect Tally.of(barn).on_floor == 20
}

test "hens who are cut off on a ramp fly down for grain" {
  var barn = stranded_hens()
  expect feeding.scatter(edit barn, vec2(0, -70))
  expect Tally.of(barn).climbing < 12
}

test "a new rail fills to its ends, though every hen on the floor only wants a fight" {
  set_time_limit(5m)
  var barn = barn_at_bedtime(3000)
  add_rail(edit barn, 32, 80, 48)
  add_ramp(edit barn, vec2(0, 5), vec2(0, -50))
  run_for(edit barn, 30)
  for edit hen in barn.hens { hen.mood = :ambitious }
  add_rail(edit barn, 12, 80, 48)
  run_for(edit barn, 60)
  expect Tally.of(barn).perched >= 94
}
