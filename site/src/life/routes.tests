import random
import shading { vec2 }
import ./helpers { add_rail, add_ramp, barn_at_bedtime, perch_at, scribble }

// From the floor to a spot.
fn route_to(barn: Barn, spot: Spot) -> List<Spot> {
  legs = Map.of(all(barn), leg => (leg.to, leg.from))
  var route: List<Spot> = [spot]
  while legs[route[0]] is some(from) { route.insert(0, from) }
  route
}

test "there's a route of short moves to all that's within reach, and to nothing else" (seed: u16) {
  set_time_limit(5m)
  var barn = barn_at_bedtime(0), rng = random.new(seed)
  scribble(edit barn, edit rng)
  var has_route = List.filled(spots.first_on_floor, false)
  for leg in all(barn) {
    expect not has_route[leg.to]
    if leg.from is some(from) {
      expect has_route[from] and (barn.position(from) - barn.position(leg.to)).length() <= 4
    } else {
      expect barn.position(leg.to).y > -8
    }

    has_route[leg.to] = true
  }

  expect every spot in 0..spots.first_on_floor {
    has_route[spot] == (barn.flock.roost.is_built[spot] and not barn.reach.is_cut_off(spot))
  }
}

test "a route goes by a ramp, even where rails lead straight up from the floor" {
  var barn = barn_at_bedtime(0)
  for tier in 0..30 { add_rail(edit barn, tier, 100, 8) }
  expect route_to(barn, perch_at(100, 29)).all(spots.is_perch)
  add_ramp(edit barn, vec2(60, 5), vec2(5, -44))
  expect route_to(barn, perch_at(100, 29))[0] == spots.on_ramp(0, 0)
}

test "a route changes ramps where they cross" {
  var barn = barn_at_bedtime(0)
  add_ramp(edit barn, vec2(0, 5), vec2(0, -60))
  add_ramp(edit barn, vec2(-30, -20), vec2(30, -40))
  route = route_to(barn, spots.on_ramp(1, 0))
  first =
    route.first_where(spot => spots.place_of(spot) is :ramp(1, _)) else panic("it never changed")
  expect (barn.position(first) - vec2(0, -30)).length() < 1.5
}
