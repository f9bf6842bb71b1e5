const high_perch: Spot = 500
const ramp_step: Spot = spots.first_step + 7

// Hen 0 is on the perch, and the others are on the floor.
fn roost_of(hens: Int) -> Roost {
  var roost = Roost()
  for hen in 0..hens { roost.admit(spots.count - 1 - hen) }
  roost.build(high_perch)
  roost.build(ramp_step)
  expect roost.move(0, high_perch)
  roost
}

test "a hen can't step onto a taken perch, or one that hasn't been built" {
  var roost = roost_of(2)
  expect not roost.move(1, high_perch)
  expect not roost.move(1, high_perch + 1)
  expect roost.spot_of == [high_perch, spots.count - 2]
}

test "a displaced hen lands on the ramp that she aims for" {
  var roost = roost_of(2)
  roost.displace(1, 0, ramp_step)
  expect roost.spot_of == [ramp_step, high_perch]
}

test "a displaced hen lands on the floor if her step is taken, even in a full barn" {
  var roost = roost_of(spots.flock_size)
  expect roost.move(2, ramp_step)
  roost.displace(1, 0, ramp_step)
  expect spots.is_floor(roost.spot_of[0])
  expect Set.of(roost.spot_of).size == spots.flock_size
}

test "a hen whose perch is taken away can't land back on it" {
  var roost = roost_of(1)
  roost.dismantle(high_perch, high_perch)
  expect spots.is_floor(roost.spot_of[0]) and not roost.is_free(high_perch)
}
