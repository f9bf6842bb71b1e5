// One hen's nature, and what she's doing. Her spot and her memories are kept by the rules.
import shading { Vec2, noise, random, sign, vec2 }
import ../rules/spots { HenId }
import ./motion { Motion }

pub type Plumage = speckled | copper | white

// An ambitious hen climbs past the empty perches to fight for one near the top, and is thwarted if
// she gets none there. A displaced hen has just lost hers, as the latest of so many in a ripple.
pub type Mood = calm | ambitious | thwarted | displaced(ripple: Int)

// A cross hen works her way down a ramp, and tries for any perch that she passes.
pub fn Mood.is_cross(self) -> Bool { self is :thwarted | :displaced(_) }

// The way up that a hen on the floor is making for.
pub type Queue = ramp(number: Int) | low_rail(column: Int)

pub data Hen {
  plumage: Plumage,
  pluck: F32,    // From 0 to 1.
  bedtime: F32,  // How far dusk has to have gone before she wants a perch.
  modesty: Int,  // How many steps short of the highest empty perch she'll settle for.
  mood: Mood = :calm,
  motion: Motion,
  facing: F32,            // 1 is to the right, and -1 to the left.
  ruffled_at: F32 = -10,  // When she was last jostled.
  full_until: F32 = 0,    // When she'll next want grain.
  queue: Queue? = none,
}

pub fn Hen.new(id: HenId, at: Vec2, plumage: Plumage) -> Hen {
  Hen {
    plumage,
    pluck: random(id + 60_000),
    bedtime: 0.06 + at.y * 0.009 + random(id + 40_000) * 0.08,
    modesty: (random(id + 50_000).powi(2) * 16).to_int_clamped(0, 16),
    motion: Motion.standing(at),
    facing: if random(id + 20_000) < 0.5 { 1 } else { -1 },
  }
}

// Her odds against a stranger are the ratio of their strengths. A temper helps, and so does
// a full crop.
pub fn Hen.strength(self, time: F32) -> F32 {
  (0.5 + @pluck) * (if @mood == :calm { 1 } else { 2 }) * (if time < @full_until { 2 } else { 1 })
}

// She gives up on the height that she wanted.
pub fn Hen.give_way(edit self) {
  if @mood is :ambitious { @mood = :thwarted }
}

pub fn Hen.face(edit self, toward: Vec2) {
  across = toward.x - @motion.from.x
  if across.abs() > 0.3 { @facing = sign(across) }
}

// A third of the hens have each plumage. They've spent the day in drifts of their own kind, with a
// few strays in each.
pub fn plumages(positions: [Vec2], seed: Int) -> List<Plumage> {
  var ids = List.filled_by(positions.size, id => id)
  var chosen = List.filled(positions.size, Plumage.white)
  for round, plumage in [Plumage.speckled, Plumage.copper] {
    offset = F32(seed % 100) * 7.3 + F32(round) * 31.7
    ids.sort_by(id => if random(id * 2 + round) < 0.04 {
      random(id + 30_000)
    } else {
      noise(positions[id] * vec2(0.05, 0.1) + offset)
    })

    for _ in 0..positions.size / 3 { chosen[ids.pop() else break] = plumage }
  }

  chosen
}

test "there are as many hens of each plumage" {
  chosen = plumages(List.filled_by(300, k => vec2(F32(k), 10)), each(0..5))
  expect Plumage.all.all(plumage => chosen.count(hers => hers == plumage) == 100)
}

test "a temper doubles a hen's strength, and so does a full crop while it lasts" {
  calm = Hen { ..Hen(0, vec2(0, 0), :white), pluck: 0.5 }
  expect calm.strength(10) == 1
  expect Hen { ..calm, mood: each(Mood.ambitious, Mood.thwarted, Mood.displaced(1)) }.strength(10)
    == 2
  fed = Hen { ..calm, full_until: 60 }
  expect fed.strength(59) == 2 and fed.strength(60) == 1
}
