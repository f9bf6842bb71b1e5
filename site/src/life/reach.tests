import random { Rng }
import shading { Vec2, vec2 }
import ./carpentry

// Each rail is its tier, its first column and its length.
fn timber_of(rails: [(Int, Int, Int)], ramps: [(Vec2, Vec2)] = []) -> Timber {
  var is_built = List.filled(spots.count, false)
  for (tier, first, length) in rails {
    for column in first..first + length { is_built[tier * spots.columns + column] = true }
  }

  var slots = ramps.map(((from, to)) => carpentry.fitted_ramp(from, to))
  slots.grow_by(spots.most_ramps - ramps.size, none)
  Timber { is_built, ramps: slots }
}

fn reaches_perch(timber: Timber, column: Int, tier: Int) -> Bool {
  not Reach.of(timber).is_cut_off(tier * spots.columns + column)
}

fn reaches_ramp(timber: Timber, number: Int) -> Bool {
  expect timber.ramps[number] is not none
  not Reach.of(timber).is_cut_off(spots.on_ramp(number, 0))
}

test "from the floor, a hen gets onto the three lowest rails, and a ramp that stands on it" {
  for tier in 0..6 {
    expect reaches_perch(timber_of([(tier, 50, 1)]), 50, tier) == (tier < 3)
  }

  expect reaches_ramp(timber_of([], [(vec2(0, -4), vec2(0, -30))]), 0)
  expect not reaches_ramp(timber_of([], [(vec2(0, -5), vec2(0, -30))]), 0)
}

test "a hop crosses three missing perches, two to the next height, and one to the height after" {
  (up, widest) = each((0, 3), (1, 2), (2, 1), (3, -2), (-1, 2), (-2, 1), (-3, -2))
  for missing in -1..6 {
    // The first rail runs from x = -10 to 0, with a ramp at its far end.
    ramp = (vec2(-10, 5), vec2(-10, -33))
    timber = timber_of([(20, 94, 10), (20 + up, 104 + missing, 1)], [ramp])
    expect reaches_perch(timber, 104 + missing, 20 + up) == (missing <= widest)
  }
}

test "no hop goes from the end of one rail round to the start of the next" {
  expect not reaches_perch(timber_of([(2, 207, 1), (3, 0, 1)]), 0, 3)
}

test "a ramp reaches a rail's end or another ramp at three widths, and no farther" {
  (x, is_near) = each((F32(12), true), (F32(13), true), (F32(13.01), false))
  upright = (vec2(x, 5), vec2(x, -40))
  expect reaches_perch(timber_of([(20, 94, 20)], [upright]), 94, 20) == is_near
  expect reaches_ramp(timber_of([], [upright, (vec2(10, -20), vec2(10, -60))]), 1) == is_near
}

test "ramps that cross are joined, but not two that are only in line" {
  first = (vec2(-70, 1), vec2(-30, -35))
  expect reaches_ramp(timber_of([], [first, (vec2(-70, -20), vec2(0, -30))]), 1)
  expect not reaches_ramp(timber_of([], [first, (vec2(-20, -44), vec2(20, -80))]), 1)
}

// The slow model takes each piece as a row of points, a twentieth of a width apart at most.
fn points_along(from: Vec2, to: Vec2) -> List<Vec2> {
  count = ((to - from).length() * 20).to_int_clamped(1, 10_000) + 1
  List.filled_by(count + 1, k => from.mix(to, F32(k) / F32(count)))
}

fn points_of(timber: Timber, piece: Piece) -> List<Vec2> {
  if timber.ramps.get(piece - 14_976) is some(some(ramp)) {
    return points_along(ramp.foot, ramp.top)
  }

  (x, y) = (F32(piece % 208) - 103.5, -5 - F32(piece / 208) * 1.4)
  points_along(vec2(x - 0.5, y), vec2(x + 0.5, y))
}

fn come_within(one: [Vec2], other: [Vec2], widths: F32) -> Bool {
  farthest = widths + (one[0] - one[one.size - 1]).length()
  other.any(b => (one[0] - b).length() <= farthest and one.any(a => (a - b).length() <= widths))
}

fn slowly_reached(timber: Timber, pieces: [Piece], widths: F32) -> Set<Piece> {
  points = Map.of(pieces, piece => (piece, points_of(timber, piece)))
  var waiting = pieces.filter(piece => piece < 3 * 208 or points[piece].any(at => at.y >= 0))
  var reached = Set.of(waiting)
  while waiting.pop() is some(from) {
    for piece in pieces {
      if reached.has(piece) or not come_within(points[from], points[piece], widths) { continue }
      reached.add(piece)
      waiting.push(piece)
    }
  }

  reached
}

fn low_point(edit rng: Rng) -> Vec2 { vec2(F32(rng.float()) * 50 - 25, F32(rng.float()) * -36 + 2) }

test "scattered timber is within reach just where a slow model says so" (seed: u16) {
  set_time_limit(5m)
  var rng = random.new(seed)
  rails = List.filled_by(40, _ => (rng.below(20), 80 + rng.below(48), 1 + rng.below(4)))
  ramps = List.filled_by(6, _ => {
    from = low_point(edit rng)
    (from, from.mix(low_point(edit rng), 0.6))
  })

  timber = timber_of(rails, ramps)
  pieces = List.filled_by(piece_count, piece => Piece(piece)).filter(piece => timber.has(piece))
  reach = Reach.of(timber)

  // The model's points can make a gap seem a thousandth wider than it is.
  (surely, perhaps) =
    (slowly_reached(timber, pieces, 3.0005), slowly_reached(timber, pieces, 3.002))
  for piece in pieces {
    expect if reach.island_of(piece) == mainland {
      perhaps.has(piece)
    } else {
      not surely.has(piece)
    }
  }
}
