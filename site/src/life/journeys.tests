import random { Rng }
import shading { vec2 }
import ../rules/spots { HenId }
import ./helpers { add_rail, add_ramp, give_head_start, hens_where, run_for, run_until_dark }
import ./perch { Perch }
import ./tally { Tally }

// The rail that the ramp from the floor serves is the only way to a long second ramp.
fn long_second_ramp(seed: Int) -> Barn {
  var barn = Barn(seed)
  add_rail(edit barn, 20, 24, 40)
  add_ramp(edit barn, vec2(-80, 5), vec2(-80, -33))
  for tier in 36..44 { add_rail(edit barn, tier, 20, 170) }
  add_ramp(edit barn, vec2(-40, -33), vec2(60, -56))
  barn
}

// Lets the sun sink until it's dark. Returns the hens who are then on a ramp, having left their
// last perch with no contest.
fn sitters_caught_out(edit barn: Barn) -> List<HenId> {
  var has_perched = List.filled(barn.hens.size, false), contests = barn.contests
  run_until_dark(edit barn, now => {
    for hen, spot in now.flock.roost.spot_of {
      if spots.is_perch(spot) { has_perched[hen] = true }
    }

    if now.contests == contests { return }
    contests = now.contests
    for fall in now.falls {
      if now.hens[fall.loser].motion == fall.motion { has_perched[fall.loser] = false }
    }
  })

  hens_where(
    barn,
    hen => has_perched[hen] and spots.place_of(barn.flock.spot_of(hen)) is :ramp(_, _),
  )
}

test "no sitter sets out up a long second ramp too late to get to a perch" {
  set_time_limit(10m)
  var barn = long_second_ramp(each(0..5))
  give_head_start(edit barn)
  expect sitters_caught_out(edit barn).is_empty() and Tally.of(barn).perched >= 1100
}

test "if the sun is hurried, hens on the second ramp sleep where they are" {
  set_time_limit(10m)
  var barn = long_second_ramp(0)
  barn.dusk = 0.6
  run_for(edit barn, 40)
  expect barn.flock.roost.spot_of.count(spot => spots.place_of(spot) is :ramp(1, _)) > 20
  barn.dusk = dusk.dark
  at_dark = barn.flock
  run_for(edit barn, 5)
  expect barn.flock == at_dark
}

// A ramp from the floor passes a patch of low rails, on its way up to some long ones. Or else ramps
// zigzag up to those from the end of a first rail, at times by way of other short ones.
fn draw_a_long_way(edit barn: Barn, edit rng: Rng) {
  var end = Perch { column: rng.between(40, 168), tier: rng.between(4, 10) }
  add_rail(edit barn, end.tier, end.column - 20, 21)
  if rng.chance(0.3) {
    for tier in 0..end.tier { add_rail(edit barn, tier, end.column - 20, 21) }
    start = end.position()
    end = Perch { column: 208 - end.column, tier: rng.between(28, 40) }
    add_ramp(edit barn, start.mix(end.position(), -0.6), end.position())
  } else {
    add_ramp(edit barn, vec2(end.offset(-20).position().x, 5), end.offset(-20).position())
    for _ in 0..rng.between(1, 3) {
      start = end.position()
      end = Perch { column: rng.between(40, 168), tier: end.tier + rng.between(8, 12) }
      add_ramp(edit barn, start, end.position())
      if rng.chance(0.3) {
        add_rail(edit barn, end.tier, end.column, 16)
        end = end.offset(15)
      }
    }

    // Hens have to queue for the long hops of a ladder.
    for _ in 0..(if rng.chance(0.3) { 3 } else { 0 }) {
      add_rail(edit barn, end.tier, end.column, 1)
      end = end.offset(0, 2)
    }
  }

  for above in 0..rng.between(3, 8) { add_rail(edit barn, end.tier + above, 24, 160) }
}

test "however long the way, no sitter sets out on it too late" (seed: u16) {
  set_time_limit(20m)
  var barn = Barn(seed, hen_count: 3000, dusk: 0.6), rng = random.new(seed)
  draw_a_long_way(edit barn, edit rng)
  expect sitters_caught_out(edit barn).is_empty()
}
