import shading { vec2 }
import ./evening
import ./helpers { add_rail, add_ramp, barn_at_bedtime, count_on_tier, pack_floor, run_for, seat }
import ./hen { Plumage }

fn column_of(barn: Barn, hen: HenId) -> Int {
  Perch.of(barn, hen)?.column else panic("she isn't perched")
}

test "friends who are apart end up side by side" {
  var barn = barn_at_bedtime(2)
  add_rail(edit barn, 20, 50, 40)
  seat(edit barn, 0, 60, 20)
  seat(edit barn, 1, 68, 20)
  barn.befriend(0, 1)
  run_for(edit barn, 10)
  expect comfort.is_beside_friend(barn, 0) and comfort.is_beside_friend(barn, 1)
}

test "a hen moves away from one who has beaten her" {
  var barn = barn_at_bedtime(2)
  add_rail(edit barn, 20, 50, 40)
  seat(edit barn, 0, 70, 20)
  seat(edit barn, 1, 71, 20)
  expect barn.challenge(0, 1, false, 0) == :lost
  run_for(edit barn, 30)
  expect (column_of(barn, 0) - column_of(barn, 1)).abs() >= comfort.shunning_distance
}

test "hens hop from the floor up a stack of rails, to the top one" {
  var barn = barn_at_bedtime(100)
  for tier in 0..8 { add_rail(edit barn, tier, 0, spots.columns) }
  run_for(edit barn, 60)
  expect count_on_tier(barn, 7) >= 5 and count_on_tier(barn, 0) == 0
}

test "a perched hen takes a ramp that begins beside her" {
  var barn = barn_at_bedtime(1)
  add_rail(edit barn, 10, 100, 8)
  add_rail(edit barn, 30, 120, 20)
  add_ramp(edit barn, vec2(0, -19), vec2(25, -47))
  seat(edit barn, 0, 104, 10)
  run_for(edit barn, 30)
  expect count_on_tier(barn, 30) == 1
}

test "a perched hen leaves for a rail that's put up high above her" {
  var barn = barn_at_bedtime(1)
  add_rail(edit barn, 10, 101, 6)
  add_ramp(edit barn, vec2(0, 5), vec2(0, -47))
  seat(edit barn, 0, 104, 10)
  run_for(edit barn, 20)
  expect count_on_tier(barn, 10) == 1

  add_rail(edit barn, 30, 94, 20)
  run_for(edit barn, 20)
  expect count_on_tier(barn, 30) == 1
}

test "the rails empty again in the morning" {
  var barn = barn_at_bedtime(20)
  add_rail(edit barn, 40, 90, 20)
  for hen in 0..20 { seat(edit barn, hen, 90 + hen, 40) }
  barn.dusk = 0
  run_for(edit barn, 10)
  expect barn.flock.roost.spot_of.all(spots.is_floor)
}

test "morning brings a hen down even if the floor below her is packed" {
  var barn = barn_at_bedtime(6000)
  add_rail(edit barn, 10, 190, 1)
  seat(edit barn, 0, 190, 10)
  pack_floor(edit barn, 140, 68)
  barn.dusk = 0
  run_for(edit barn, 6)
  expect count_on_tier(barn, 10) == 0
}

test "a friend on the next perch is kept fresh in mind" {
  var barn = barn_at_bedtime(3)
  add_rail(edit barn, 20, 50, 2)
  for hen in 0..2 { seat(edit barn, hen, 50 + hen, 20) }
  barn.befriend(0, 1)
  barn.befriend(0, 2)
  run_for(edit barn, 30)
  expect barn.flock.memories.of[0].map(known => known.hen) == [1, 2]
}

// Hens 2k and 2k + 1 have unlike feathers, and share a rail of two perches that's far from any
// other.
fn unlike_pairs(pairs: Int) -> Barn {
  var barn = barn_at_bedtime(pairs * 2)
  for pair in 0..pairs {
    (column, tier) = (10 + pair % 15 * 13, 8 + pair / 15 * 4)
    add_rail(edit barn, tier, column, 2)
    for side, plumage in [Plumage.white, Plumage.copper] {
      barn.hens[pair * 2 + side].plumage = plumage
      seat(edit barn, pair * 2 + side, column + side, tier)
    }
  }

  barn
}

test "both neighbors record each quarrel, whether the challenger wins or loses" {
  var barn = unlike_pairs(150)
  var has_fought = List.filled(150, false), challengers_beaten = 0
  while barn.contests < 50 and barn.time() < 600 {
    evening.tick(edit barn)
    for loser in 0..300 {
      (pair, winner) = (loser / 2, loser ^ 1)
      if has_fought[pair] or not barn.flock.fears(loser, winner) { continue }
      has_fought[pair] = true
      expect barn.flock.memories.recalls(winner, loser, :beat)
      expect Perch.of(barn, winner) is not none
      if Perch.of(barn, loser) is not none { challengers_beaten += 1 }
    }

    expect has_fought.count(it => it) == barn.contests
  }

  // Either hen is as likely to be the stronger.
  expect barn.contests >= 50 and 15 <= challengers_beaten <= 35
}

test "an old defeat costs a hen no perch, without a new contest" {
  loser = each(0, 1)
  var barn = unlike_pairs(1)
  expect barn.challenge(loser, 1 - loser, false, 0) == :lost
  expect barn.is_sleepy(0) and barn.is_sleepy(1)
  run_for(edit barn, 60)
  expect barn.flock.roost.spot_of.all(spots.is_perch) and barn.contests == 0
}

test "a friend across a gap is joined only if it's a hop, whichever of the two is cut off" {
  (missing, has_ramp) = (each(3, 4), each(true, false))
  var barn = barn_at_bedtime(2)
  add_rail(edit barn, 20, 94, 3)
  add_rail(edit barn, 20, 97 + missing, 3)
  if has_ramp { add_ramp(edit barn, vec2(-10, 5), vec2(-10, -33)) }
  seat(edit barn, 0, 95, 20)
  seat(edit barn, 1, 98 + missing, 20)
  barn.befriend(0, 1)
  run_for(edit barn, 30)
  expect comfort.is_beside_friend(barn, 0) == (missing == 3)
}
