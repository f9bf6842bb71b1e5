import ./helpers { add_rail, barn_at_bedtime, seat }

test "no two hens have the same name" {
  expect Set.of(List.filled_by(spots.flock_size, hen => name_of(hen))).size == spots.flock_size
}

test "a profile says where she is, and whom she remembers, latest first" {
  var barn = barn_at_bedtime(4)
  add_rail(edit barn, 11, 50, 5)
  seat(edit barn, 0, 50, 11)
  seat(edit barn, 1, 51, 11)
  expect Profile.of(barn, 0).doing == "Perched on rail 12, with no friend beside her"

  barn.befriend(0, 1)
  expect barn.challenge(2, 0, false, 0) == :lost
  expect barn.challenge(0, 3, false, 0) == :lost
  barn.dusk = 1
  profile = Profile.of(barn, 0)
  expect profile.doing == "Asleep on rail 12, beside a friend"
  expect profile.memories.map(known => (known.hen, known.bond))
    == [(3, Bond.lost_to), (2, Bond.beat), (1, Bond.friend)]
  expect Profile.of(barn, 2).doing == "Asleep on the floor"
}
