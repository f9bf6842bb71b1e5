// One hen's nature, and what she's doing. Her spot and her memories are kept by the rules.
import shading { Vec2, noise, random, sign, vec2 }
import ../rules/spots { HenId }
import ./motion { Motion }

pub type Plumage = speckled | copper | white

// An ambitious hen climbs past the empty perches to fight for one at the height `y`. A displaced
// hen has just lost hers, as the latest of so many in a ripple.
pub type Mood = calm | ambitious(y: F32) | displaced(ripple: Int)

pub data Hen {
  plumage: Plumage,
  pluck: F32,    // From 0 to 1.
  bedtime: F32,  // How far dusk has to have gone before she wants a perch.
  modesty: Int,  // How many steps short of the highest empty perch she'll settle for.
  mood: Mood = :calm,
  motion: Motion,
  facing: F32,            // 1 is to the right, and -1 to the left.
  ruffled_at: F32 = -10,  // When she was last jostled.
  queue: Int? = none,     // The ramp that she's making for.
}

pub fn Hen.new(id: HenId, at: Vec2, seed: Int) -> Hen {
  Hen {
    plumage: plumage_at(at, id, seed),
    pluck: random(id + 60_000),
    bedtime: 0.06 + at.y * 0.009 + random(id + 40_000) * 0.08,
    modesty: (random(id + 50_000).powi(2) * 16).to_int_clamped(0, 16),
    motion: Motion.standing(at),
    facing: if random(id + 20_000) < 0.5 { 1 } else { -1 },
  }
}

// Her odds against a stranger are the ratio of their strengths. Indignation helps.
pub fn Hen.strength(self) -> F32 {
  (0.5 + @pluck) * (if @mood == :calm { 1 } else { 2 })
}

// She gives up on the height that she wanted, but is as cross as if she had lost a perch there.
pub fn Hen.give_way(edit self) {
  if @mood is :ambitious(_) { @mood = :displaced(0) }
}

pub fn Hen.face(edit self, toward: Vec2) {
  across = toward.x - @motion.from.x
  if across.abs() > 0.3 { @facing = sign(across) }
}

// Hens have spent the day in drifts of their own kind, with a few strays in each.
fn plumage_at(at: Vec2, id: HenId, seed: Int) -> Plumage {
  if random(id + 30_000) < 0.05 { return Plumage.all[id % 3] }
  drift = at * vec2(0.045, 0.11) + F32(seed % 100) * 7.3
  Plumage.all.max_by(plumage => noise(drift + F32(Int(plumage)) * 31.7)) else :copper
}
