import shading { vec2 }
import ./helpers { add_rail, add_ramp, barn_at_bedtime, seat }

test "no two hens have the same name" {
  expect Set.of(List.filled_by(spots.flock_size, hen => name_of(hen))).size == spots.flock_size
}

test "a profile says where she is, and whom she remembers, latest first" {
  var barn = barn_at_bedtime(4)
  add_rail(edit barn, 11, 50, 5)
  seat(edit barn, 0, 50, 11)
  seat(edit barn, 1, 51, 11)
  expect Profile.of(barn, 0).doing == "Perched on rail 12, with no friend beside her"

  barn.befriend(0, 1)
  expect barn.challenge(2, 0, false, 0) == :lost
  expect barn.challenge(0, 3, false, 0) == :lost
  barn.dusk = 1
  profile = Profile.of(barn, 0)
  expect profile.doing == "Asleep on rail 12, beside a friend"
  expect profile.memories.map(known => (known.hen, known.bond))
    == [(3, Bond.lost_to), (2, Bond.beat), (1, Bond.friend)]
  expect Profile.of(barn, 2).doing == "Asleep on the floor"
}

test "a profile says that she's cut off, on a rail or a ramp, until the route is mended" {
  var barn = barn_at_bedtime(3)
  add_rail(edit barn, 20, 100, 8)
  add_ramp(edit barn, vec2(0, 5), vec2(0, -33))
  add_ramp(edit barn, vec2(3, -33), vec2(30, -50))
  seat(edit barn, 0, 100, 20)
  expect barn.go(1, spots.on_ramp(1, 9))

  barn.remove_ramp(0)
  expect [0, 1, 2].map(hen => Profile.of(barn, hen).is_cut_off) == [true, true, false]
  expect Profile.of(barn, 1).doing == "Waiting on a ramp"
  expect [0, 1, 2].map(hen => Profile.of(barn, hen).is_perched) == [true, false, false]

  add_ramp(edit barn, vec2(0, 5), vec2(0, -33))
  expect [0, 1, 2].all(hen => not Profile.of(barn, hen).is_cut_off)
}
