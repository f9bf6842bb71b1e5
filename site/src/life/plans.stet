// Ready-made arrangements of rails and ramps, for the viewer to start from.
import math { pi }
import shading { Vec2, abs, cos, modulo, vec2 }
import ./barn { Barn, keeps_memories }
import ./carpentry
import ./layout

pub table Plan | title: Str {
  great_roost  | "Great roost"
  diamonds     | "Diamonds"
  rainbow      | "Rainbow"
  bare         | "Bare barn"
}

// Takes down whatever is there, and puts this up in its place.
pub fn build(edit barn: Barn, plan: Plan) {
  claim keeps_memories(old barn, barn)

  carpentry.clear(edit barn)
  carpentry.fill_with_rails(edit barn, at => layout.outside_openings(at) > 3 and has_rail(plan, at))
  for (foot, toward) in left_ramps(plan) {
    for side in [vec2(1, 1), vec2(-1, 1)] {
      ramp = carpentry.fitted_ramp(foot * side, toward * side) else panic("a plan's ramp won't fit")
      carpentry.add_ramp(edit barn, ramp)
    }
  }

  // A pattern can leave a few strays under the roof.
  barn.remove_perches(barn.reach.cut_off_perches())
}

fn has_rail(plan: Plan, at: Vec2) -> Bool {
  match plan {
    :great_roost => at.y < -17 - abs(cos(at.x * pi / 42)) * 12
    :diamonds =>
      abs(abs(modulo(at.x + 26, 52) - 26) - abs(modulo(at.y + 30, 52) - 26)) > 4 and at.y < -8
    :rainbow => at.length() > 26 and modulo(at.length() - 26, 23) < 18
    :bare => false
  }
}

// Each of these has a mirror image. It runs from its foot toward a point, until it meets the roof.
fn left_ramps(plan: Plan) -> List<(Vec2, Vec2)> {
  match plan {
    :great_roost | :diamonds => List.filled_by(7, k => {
      foot = vec2(-105 + F32(k) * 28, 7)
      (foot, foot + vec2(125, -150))
    })
    :rainbow => List.filled_by(6, k => (vec2(-16 - F32(k) * 15, 7), vec2(100 - F32(k) * 52, -130)))
    :bare => []
  }
}
