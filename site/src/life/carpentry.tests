import ./helpers { add_rail, pack_floor, seat }
import ./plans { Plan }

fn perch_count(barn: Barn) -> Int {
  barn.flock.roost.is_built[..spots.first_step].count(it => it)
}

test "a thin stroke lays one rail, as long as the stroke" {
  var barn = Barn(1, hen_count: 0)
  (from, to) = (layout.perch_position(20, 5), layout.perch_position(29, 5))
  lay_rails(edit barn, Stroke { from, to, radius: 0.7 })
  expect perch_count(barn) == 10
  expect barn.flock.is_free(5 * spots.columns + 20) and barn.flock.is_free(5 * spots.columns + 29)
}

test "no rail is laid in the sky" {
  var barn = Barn(1, hen_count: 0)
  lay_rails(edit barn, Stroke { from: vec2(-100, -95), to: vec2(-90, -100), radius: 3 })
  expect perch_count(barn) == 0
}

test "a ramp is cut to fit, whichever way it's drawn" {
  ramp = fitted_ramp(vec2(0, -200), vec2(0, 100)) else panic("it should fit")
  expect -112 < ramp.top.y < -110 and 30 < ramp.foot.y < layout.floor_depth
}

test "a tap, a drag along the floor and a drag through the sky make no ramp" {
  expect fitted_ramp(vec2(5, -20), vec2(5, -20)) is none
  expect fitted_ramp(vec2(-50, 10), vec2(50, 12)) is none
  expect fitted_ramp(vec2(115, -10), vec2(130, -90)) is none
}

test "no ramp leaves the barn on its way from the front of the floor to the wall" {
  expect fitted_ramp(vec2(-134, 31), vec2(-100, -55)) is none
}

const points_all_over = [-134, -110, -100, -60, 0, 60, 100, 110, 134].flat_map(
  x => [-120, -90, -55, -20, -6, 5, 20, 31].map(y => vec2(F32(x), F32(y)))
)

test "wherever it's drawn, a ramp is all indoors, and one that rises well inside is never refused" {
  from = each(points_all_over)
  for to in points_all_over {
    if fitted_ramp(from, to) is some(ramp) {
      expect every step in 0..ramp.steps {
        ramp.position(step).y > 0 or layout.outside_barn(ramp.position(step)) < 0
      }
    } else {
      is_well_inside = [from, to].all(end => layout.is_indoors(end) and end.x.abs() <= 100)
      expect not (is_well_inside and from != to and min(from.y, to.y) < 0)
    }
  }
}

test "the longest ramp that the barn has room for can be built" {
  expect fitted_ramp(vec2(-135, 31), vec2(76, -92)) is not none
}

test "a sawn ramp drops its hen to the floor, and makes room for another" {
  var barn = Barn(1, hen_count: 1)
  ramp = fitted_ramp(vec2(0, 5), vec2(40, -40)) else panic("it should fit")
  for _ in 0..spots.most_ramps { expect add_ramp(edit barn, ramp) }
  expect not add_ramp(edit barn, ramp)
  expect barn.go(0, spots.on_ramp(0, 50))

  expect not remove_ramp_near(edit barn, vec2(-10, 5), 3)
  expect remove_ramp_near(edit barn, ramp.foot, 3)
  expect spots.is_floor(barn.flock.spot_of(0))
  expect barn.hens[0].motion.to == barn.position_of(0)
  expect add_ramp(edit barn, ramp)
}

test "the saw cuts only the rails under it, and drops their hens to the floor" {
  var barn = Barn(1, hen_count: 2)
  (from, to) = (layout.perch_position(20, 5), layout.perch_position(29, 5))
  lay_rails(edit barn, Stroke { from, to, radius: 0.7 })
  for hen, column in [20, 29] { seat(edit barn, hen, column, 5) }

  saw_rails(edit barn, Stroke { from, to: from, radius: 2.5 })
  expect perch_count(barn) == 7
  expect barn.flock.roost.spot_of.map(spots.is_floor) == [true, false]
}

test "a hen who is dropped over a packed floor lands at the edge of the crowd" {
  var barn = Barn(1, hen_count: 6000)
  add_rail(edit barn, 10, 190, 1)
  seat(edit barn, 0, 190, 10)
  pack_floor(edit barn, 140, 68)
  clear(edit barn)
  expect layout.column_at(barn.position_of(0)) == 139
}

test "every plan but the bare one has perches for most of the flock, and not for all" {
  plan = each(Plan.great_roost, Plan.diamonds, Plan.rainbow)
  var barn = Barn(1, hen_count: 0)
  plans.build(edit barn, plan)
  expect 7000 < perch_count(barn) < spots.flock_size

  plans.build(edit barn, :bare)
  expect perch_count(barn) == 0 and barn.ramps.all(slot => slot is none)
}

test "no ready-made roost has any timber out of reach" {
  (plan, perches) = each((Plan.great_roost, 9866), (Plan.diamonds, 8406), (Plan.rainbow, 9760))
  var barn = Barn(1, hen_count: 0)
  plans.build(edit barn, plan)
  expect perch_count(barn) == perches
    and not any spot in 0..spots.count { barn.reach.is_cut_off(spot) }
}

test "the Great roost is out of reach once the last of its ramps is down" {
  var barn = Barn(1, hen_count: 0)
  plans.build(edit barn, :great_roost)
  for number in 0..14 {
    expect barn.reach.cut_off_perches().size < 9866
    barn.remove_ramp(number)
  }

  expect barn.reach.cut_off_perches().size == 9866
}
