import ./comfort { comfort_at }
import ./helpers { add_rail, barn_at_bedtime, seat }
import ./hen { Plumage }

fn sitters(barn: Barn) -> List<HenId?> {
  List.filled_by(6, k => Perch { column: 10 + k, tier: 5 }.sitter(barn))
}

test "a newcomer sends a shuffle along the rail, toward the nearer gap" {
  var barn = barn_at_bedtime(5)
  add_rail(edit barn, 5, 10, 6)
  for rung in [1, 3] { add_rail(edit barn, rung, 12, 1) }
  for hen in 0..4 { seat(edit barn, hen, 11 + hen, 5) }
  barn.ticks += 100

  wanted = Perch { column: 12, tier: 5 }
  expect wanted.nearest_gap(barn) == -2 and wanted.offset(1).nearest_gap(barn) == 2
  wanted.squeeze_in(edit barn, 4, -2)
  expect sitters(barn) == [some(0), some(1), some(4), some(2), some(3), none]
  expect barn.hens[1].motion.start < barn.hens[0].motion.start
}

test "a shuffle doesn't cross a break in the rail" {
  var barn = barn_at_bedtime(1)
  add_rail(edit barn, 5, 10, 1)
  add_rail(edit barn, 5, 12, 4)
  seat(edit barn, 0, 10, 5)
  expect Perch { column: 10, tier: 5 }.nearest_gap(barn) is none
}

test "a hen wants to be high, beside a friend, and away from a hen who has beaten her" {
  var barn = barn_at_bedtime(3)
  add_rail(edit barn, 5, 0, 100)
  seat(edit barn, 1, 20, 5)
  seat(edit barn, 2, 60, 5)
  (by_friend, alone, by_bully) =
    (Perch { column: 21, tier: 5 }, Perch { column: 40, tier: 5 }, Perch { column: 62, tier: 5 })
  among_strangers = comfort_at(barn, 0, by_friend)
  barn.befriend(0, 1)
  expect barn.challenge(0, 2, false, 0) == :lost

  expect comfort_at(barn, 0, alone.offset(0, 1)) > comfort_at(barn, 0, alone)
  expect comfort_at(barn, 0, by_friend) > among_strangers
  expect comfort_at(barn, 0, by_bully)
    < comfort_at(barn, 0, by_bully.offset(1))
    < comfort_at(barn, 0, alone)
}

test "a hen prefers a neighbor of her own plumage, and doesn't mind one that she has beaten" {
  var barn = barn_at_bedtime(3)
  for hen, plumage in [Plumage.white, Plumage.white, Plumage.copper] {
    barn.hens[hen].plumage = plumage
  }

  add_rail(edit barn, 5, 0, 100)
  seat(edit barn, 1, 20, 5)
  seat(edit barn, 2, 60, 5)
  expect barn.challenge(2, 0, false, 0) == :lost

  alone = comfort_at(barn, 0, Perch { column: 40, tier: 5 })
  expect comfort_at(barn, 0, Perch { column: 21, tier: 5 }) > alone
  expect comfort_at(barn, 0, Perch { column: 61, tier: 5 }) == alone
}
