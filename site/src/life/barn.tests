import shading { vec2 }
import ./blueprint { Blueprint }
import ./carpentry { Stroke }
import ./evening
import ./feeding
import ./helpers { run_for }
import ./plans { Plan }

// A point in or around the barn.
data Point { x: i8, y: i8 }

fn Point.at(self) -> Vec2 { vec2(F32(@x), F32(@y) * 0.7 - 40) }

// Anything that a viewer can do, including in the middle of a tick.
type Act =
  | lay_rails(Point, Point)
  | saw_rails(Point, Point)
  | add_ramp(Point, Point)
  | remove_ramp(Point)
  | scatter(Point)
  | move_sun(u8)
  | rebuild(Plan)
  | restore
  | run_slice(evening.Slice)
  | wait

fn perform(edit barn: Barn, act: Act, at_first: Blueprint) {
  match act {
    :lay_rails(from, to) =>
      carpentry.lay_rails(edit barn, Stroke { from: from.at(), to: to.at(), radius: 6 })
    :saw_rails(from, to) =>
      carpentry.saw_rails(edit barn, Stroke { from: from.at(), to: to.at(), radius: 6 })
    :add_ramp(from, to) => if carpentry.fitted_ramp(from.at(), to.at()) is some(ramp) {
      carpentry.add_ramp(edit barn, ramp)
    }
    :remove_ramp(point) => _ = carpentry.remove_ramp_near(edit barn, point.at(), 15)
    :scatter(point) => _ = feeding.scatter(edit barn, point.at())
    :move_sun(height) => barn.dusk = 1 - F32(height) / 255
    :rebuild(plan) => plans.build(edit barn, plan)
    :restore => at_first.restore(edit barn)
    :run_slice(slice) => evening.run_slice(edit barn, slice)
    :wait => run_for(edit barn, 2)
  }
}

// A small roost, with too few perches, that its hens are already fighting over.
fn squabbling_barn() -> Barn {
  var barn = Barn(3, hen_count: 300, dusk: 0.6)
  carpentry.lay_rails(edit barn, Stroke { from: vec2(0, -12), to: vec2(0, -24), radius: 5 })
  for x in [-30, 30] { helpers.add_ramp(edit barn, vec2(F32(x), 10), vec2(0, -28)) }
  for edit hen in barn.hens[..100] { hen.mood = :ambitious }
  run_for(edit barn, 16)
  barn
}

test "whatever the viewer does, each hen's body is bound for the spot that the rules gave her" (
  acts: [Act; 8],
) {
  set_time_limit(10m)
  var barn = squabbling_barn()
  expect barn.contests > 0
  at_first = Blueprint.of(barn)
  for act in acts {
    perform(edit barn, act, at_first)
    run_for(edit barn, 1)
    expect every hen in 0..barn.hens.size { barn.hens[hen].motion.to == barn.position_of(hen) }
  }
}

test "the whole flock finds room on the floor when a full roost is taken down at once" {
  set_time_limit(3m)
  var barn = Barn(5)
  carpentry.fill_with_rails(edit barn, _ => true)
  var perches =
    List.filled_by(spots.first_step, spot => Spot(spot)).filter(spot => barn.flock.is_free(spot))
  for hen in 0..spots.flock_size {
    expect barn.go(hen, perches.pop() else panic("too few perches"))
  }

  carpentry.clear(edit barn)
  expect barn.flock.roost.spot_of.all(spots.is_floor)
  expect Set.of(barn.flock.roost.spot_of).size == spots.flock_size
}
