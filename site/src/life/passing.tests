import random
import shading { vec2 }
import ./blueprint { Blueprint }
import ./carpentry { Stroke }
import ./dusk
import ./evening
import ./helpers {
  add_rail, add_ramp, barn_at_bedtime, count_on_tier, perch_at, run_evening, run_for, seat,
}
import ./perch { Perch }
import ./profile { Profile }
import ./tally { Tally }

const long_tier = 32

// One rail of 182 perches, with a ramp to its left end.
fn long_rail(hen_count: Int = spots.flock_size) -> Barn {
  var barn = barn_at_bedtime(hen_count)
  add_rail(edit barn, long_tier, 13, 182)
  add_ramp(edit barn, vec2(-100, 1), vec2(-90, -50))
  barn
}

fn middle(count: Int) -> List<Spot> {
  List.filled_by(count, k => perch_at(104 - count / 2 + k, long_tier))
}

fn on_right_half(barn: Barn) -> List<HenId> {
  List.filled_by(89, k => barn.flock.hen_at(perch_at(106 + k, long_tier))).filter_map(hen => hen)
}

test "an evening fills a long rail from one end, across a gap of two perches but not four" {
  set_time_limit(10m)
  (sawn, out_of_reach, fewest) = each((0, 0, 164), (2, 0, 162), (4, 89, 80))
  var barn = long_rail()
  barn.remove_perches(middle(sawn))
  run_evening(edit barn, now => expect out_of_reach == 0 or on_right_half(now).is_empty())
  expect Tally.of(barn).out_of_reach == out_of_reach and Tally.of(barn).perched >= fewest
}

fn expect_an_evening_to_fill(edit barn: Barn) {
  run_evening(edit barn, _ => {})
  tally = Tally.of(barn)
  expect tally.out_of_reach == 0 and tally.perched * 10 >= tally.perches * 9
  expect tally.beside_friend * 3 >= tally.perched * 2
}

test "an evening fills a zigzag of a thousand perches from one ramp" {
  set_time_limit(10m)
  var barn = Barn(each(1, 2))
  for (from, to) in [(vec2(-55, -72), vec2(55, -60)), (vec2(55, -60), vec2(-32, -33))] {
    carpentry.lay_rails(edit barn, Stroke { from, to, radius: 3.5 })
  }

  add_ramp(edit barn, vec2(-78, 1), vec2(-5, -72))
  expect Tally.of(barn).perches == 1003
  expect_an_evening_to_fill(edit barn)
}

test "an evening fills a band of 1,116 perches from a ramp at its end" {
  set_time_limit(10m)
  var barn = Barn(3)
  lowest = each(27, 30, 32)
  for tier in lowest..lowest + 6 { add_rail(edit barn, tier, 11, 186) }
  add_ramp(edit barn, vec2(-100, 1), vec2(-90, -50))
  expect_an_evening_to_fill(edit barn)
}

test "hens change ramps at a crossing, and keep their perches when the first is sawn and put back" {
  set_time_limit(10m)
  var barn = Barn(4)
  for tier in 22..29 { add_rail(edit barn, tier, 94, 20) }
  add_ramp(edit barn, vec2(-70, 1), vec2(-30, -35))
  add_ramp(edit barn, vec2(-60, -20), vec2(0, -40))
  run_evening(edit barn, _ => {})
  expect Tally.of(barn).perched >= 126

  (timber, sitters) = (Blueprint.of(barn), barn.flock.roost.occupant[..spots.first_step].list())
  expect carpentry.remove_ramp_near(edit barn, vec2(-70, 1), 2)
  expect Tally.of(barn).out_of_reach == 140 and barn.reach.is_cut_off(spots.on_ramp(1, 0))
  run_for(edit barn, 2)
  timber.restore(edit barn)
  expect not any spot in 0..spots.count { barn.reach.is_cut_off(spot) }
  expect barn.flock.roost.occupant[..spots.first_step] == sitters
}

test "nobody joins the hens on a half that's cut off, until it's mended" {
  set_time_limit(10m)
  var barn = long_rail()
  while Tally.of(barn).perched < 164 and barn.time() < 180 { evening.tick(edit barn) }
  before = barn.flock.roost.spot_of
  barn.remove_perches(middle(4))
  for hen, spot in before {
    now = barn.flock.spot_of(hen)
    expect if middle(4).has(spot) { spots.is_floor(now) } else { now == spot }
  }

  at_the_cut = on_right_half(barn)
  expect at_the_cut.size > 70 and at_the_cut.all(hen => Profile.of(barn, hen).is_cut_off)
  for _ in 0..120 * 8 {
    evening.tick(edit barn)
    expect on_right_half(barn).all(hen => at_the_cut.has(hen))
  }

  expect on_right_half(barn).size > 60
  for (hour, seconds) in [(dusk.dark, 2), (F32(0), 8)] {
    barn.dusk = hour
    run_for(edit barn, seconds)
  }

  barn.dusk = 0.6
  for _ in 0..60 {
    expect on_right_half(barn).is_empty()
    run_for(edit barn, 1)
  }

  barn.add_perches(middle(4))
  run_for(edit barn, 60)
  expect Tally.of(barn).out_of_reach == 0 and Tally.of(barn).perched >= 164
}

test "a hen goes a short move at a time, and stops where she is when it's dark" {
  var barn = long_rail(600)
  while on_right_half(barn).size < 20 and barn.time() < 60 {
    before = barn.flock.roost.spot_of
    evening.tick(edit barn)
    for hen, spot in before {
      // The longest is to sit by a friend, nine perches off.
      expect Perch.of(barn, hen) is none
        or (barn.position_of(hen) - barn.position(spot)).length() < 13
    }
  }

  expect on_right_half(barn).size >= 20
  barn.dusk = dusk.dark
  at_dark = barn.flock
  run_for(edit barn, 5)
  expect barn.flock == at_dark
}

test "sitters make way by a perch at a time, and stay on the rails with their memories" {
  var barn = long_rail(41)
  for hen in 0..40 { seat(edit barn, hen, 20 + hen, long_tier) }
  barn.befriend(5, 6)
  barn.ways = ways.Ways.of(barn)
  ways.count_room(edit barn)
  barn.ticks += 100
  memories = barn.flock.memories
  tick(edit barn, 0, barn.ways.points.size)
  for hen in 0..40 {
    expect barn.flock.spot_of(hen) == perch_at(21 + hen, long_tier)
  }

  expect barn.flock.memories == memories
}

test "sitters stay put once nobody is waiting" {
  var barn = long_rail(40)
  for hen in 0..40 { seat(edit barn, hen, 20 + hen, long_tier) }
  barn.ways = ways.Ways.of(barn)
  ways.count_room(edit barn)
  barn.ticks += 100
  before = barn.flock
  tick(edit barn, 0, barn.ways.points.size)
  expect barn.flock == before
}

test "of two far rails, the higher fills first" {
  var barn = barn_at_bedtime(60)
  for tier in [20, 30] { add_rail(edit barn, tier, 104, 90) }
  add_ramp(edit barn, vec2(-30, 5), vec2(0, -20))
  add_ramp(edit barn, vec2(0, -20), vec2(0, -50))
  while Tally.of(barn).perched < 60 and barn.time() < 120 { evening.tick(edit barn) }
  expect count_on_tier(barn, 30) == 60
}

test "a rail fills that's only reached along another, and then up, across or down a second ramp" {
  set_time_limit(5m)
  tier = each(30, 20, 10)
  var barn = barn_at_bedtime(2000)
  add_rail(edit barn, 20, 64, 40)
  add_ramp(edit barn, vec2(-40, 5), vec2(-40, -33))
  run_for(edit barn, each(0, 30))
  add_rail(edit barn, tier, 134, 60)
  add_ramp(edit barn, vec2(0, -33), Perch { column: 134, tier }.position())

  // Whoever leaves the first rail for the second ramp gets another perch.
  var has_perched = List.filled(2000, false)
  for _ in 0..45 * 8 {
    evening.tick(edit barn)
    for fall in barn.falls { has_perched[fall.loser] = false }
    for hen, spot in barn.flock.roost.spot_of {
      expect not (has_perched[hen] and spots.is_floor(spot))
      if spots.is_perch(spot) { has_perched[hen] = true }
    }
  }

  expect Tally.of(barn).perched >= 97
}

test "hens whose route is cut on the way choose another" {
  set_time_limit(5m)
  var barn = long_rail(3000)
  add_ramp(edit barn, vec2(60, 5), vec2(60, -20))
  add_ramp(edit barn, vec2(60, -20), vec2(90, -50))
  run_for(edit barn, 6)
  expect any step in 0..20 { barn.flock.hen_at(spots.on_ramp(1, step)) is not none }
  barn.remove_ramp(2)
  run_for(edit barn, 60)
  expect Tally.of(barn).perched >= 178
}

fn upright_stroke() -> Barn {
  var barn = Barn(5)
  carpentry.lay_rails(edit barn, Stroke { from: vec2(0, -5), to: vec2(0, -60), radius: 3.5 })
  barn
}

test "an evening fills an upright stroke of rails that has no ramp" {
  set_time_limit(10m)
  var barn = upright_stroke()
  expect_an_evening_to_fill(edit barn)
}

test "nobody perches on it once its five lowest heights are sawn away" {
  set_time_limit(10m)
  var sawn = upright_stroke(), barn = Barn(6)
  sawn.remove_perches(spots.lowest_perches(5))
  Blueprint.of(sawn).restore(edit barn)
  expect Tally.of(barn).out_of_reach == Tally.of(barn).perches > 250
  run_evening(edit barn, now => expect Tally.of(now).perched == 0)
}

test "hens take both ways up, to a wall of rails that has one ramp" {
  set_time_limit(10m)
  var barn = Barn(7)
  carpentry.fill_with_rails(edit barn, _ => true)
  add_ramp(edit barn, vec2(-60, 1), vec2(0, -100))
  run_evening(edit barn, now => expect now.dusk > 0.7 or Tally.of(now).climbing > 50)
  expect Tally.of(barn).perched > 9000
}

test "whatever is scribbled, hens fill what's within reach and keep off the rest" (seed: u16) {
  set_time_limit(20m)
  var barn = barn_at_bedtime(1500), rng = random.new(seed)
  helpers.scribble(edit barn, edit rng)
  within_reach = Tally.of(barn).perches - Tally.of(barn).out_of_reach
  while Tally.of(barn).perched < within_reach and barn.time() < 300 {
    run_for(edit barn, 1)
    expect not barn.flock.roost.spot_of.any(spot => barn.reach.is_cut_off(spot))
  }

  expect Tally.of(barn).perched == within_reach
}

test "nobody is carried to a far ramp that takes the number of one on her way" {
  var barn = barn_at_bedtime(600)
  add_rail(edit barn, 40, 80, 90)
  add_ramp(edit barn, vec2(0, 5), vec2(30, -30))
  add_ramp(edit barn, vec2(31, -29), vec2(0, -61))
  run_for(edit barn, 20)
  expect Tally.of(barn).perched > 0

  // The new ramp is within reach, but too far from the floor to walk to in a second.
  barn.remove_ramp(1)
  add_ramp(edit barn, vec2(-80, -40), vec2(-60, -70))
  add_ramp(edit barn, vec2(-80, 5), vec2(-80, -40))
  run_for(edit barn, 1)
  expect barn.flock.roost.spot_of.all(spot => spots.place_of(spot) is not :ramp(1, _))
}
