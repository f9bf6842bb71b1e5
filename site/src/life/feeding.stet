// A last handful of grain. It tempts hens off the rails that it falls past, and those who eat it go
// back up stronger, among strangers, and often meaning to fight.
import math { tau }
import shading { Vec2, direction, sqrt, vec2 }
import ../rules/grain { Heap }
import ../rules/spots { HenId, Spot }
import ./barn { Barn, is_undisturbed, keeps_memories, tick_seconds, unseats_only_by_contest }
import ./dusk
import ./layout
import ./milling

pub const heap_radius: F32 = 4.5
const pecking_distance: F32 = heap_radius + 2
const noticing_distance: F32 = 32
const tempting_distance: F32 = 7

// A hen is full after about four kernels, and stays so for a minute.
const chance_of_filling = 0.25
const full_seconds: F32 = 60
const ambition_when_fed = 0.4

// How long grain takes to drop this far.
pub fn fall_seconds(height: F32) -> F32 { sqrt(max(height, 0)) * 0.16 }

// Returns false if there's too much grain on the floor already.
pub fn scatter(edit barn: Barn, from: Vec2) -> Bool {
  claim keeps_memories(old barn, barn)
  claim if old barn.dusk >= dusk.dark { is_undisturbed(old barn, barn) }

  target =
    layout.floor_near(vec2(from.x, if from.y < 0 { layout.floor_depth * 0.65 } else { from.y }))
  at = barn.position(target)
  height = max(at.y - from.y, 7)
  if not barn.scatter_grain(target, height.to_int_clamped(0, 200)) { return false }
  if barn.dusk < dusk.dark { cause_a_stir(edit barn, at, at.y - height) }
  true
}

// Hens under the grain flap out of its way, and perched hens dive after it. So do those who are
// stranded on a ramp.
fn cause_a_stir(edit barn: Barn, heap_at: Vec2, top_y: F32) {
  for hen in 0..barn.hens.size {
    (at, spot) = (barn.position_of(hen), barn.flock.spot_of(hen))
    is_underneath = spots.is_floor(spot) and (at - heap_at).length() < heap_radius
    nearness = 1 - (at.x - heap_at.x).abs() / tempting_distance
    is_tempted = (spots.is_perch(spot) or barn.is_cut_off(hen))
      and at.y > top_y
      and nearness > 0
      and barn.is_hungry(hen)
      and barn.rng.chance(F64(nearness) * 0.6)
    if not (is_underneath or is_tempted) { continue }
    landing = free_spot_around(edit barn, heap_at) else continue
    barn.go(hen, landing, delay: fall_seconds(at.y - top_y))
  }
}

fn free_spot_around(edit barn: Barn, center: Vec2) -> Spot? {
  for tries in 0..30 {
    offset = direction(F32(barn.rng.float() * tau)) * (pecking_distance + F32(tries) * 0.6)
    spot = layout.floor_near(center + offset)
    if barn.flock.is_free(spot) { return spot }
  }

  none
}

// A hungry hen on the floor goes to the nearest heap, and pecks at it. Returns false if she has no
// heap to go to.
pub fn forage(edit barn: Barn, hen: HenId, column: Int, row: Int) -> Bool {
  proved require spots.is_floor(barn.flock.spot_of(hen))
  claim result or identical(barn.flock, old barn.flock)
  claim unseats_only_by_contest(old barn, barn, hen)

  if barn.grain.heaps.is_empty() or not barn.is_hungry(hen) { return false }
  at = barn.hens[hen].motion.to
  number = nearest_heap(barn, at) else return false
  heap = barn.grain.heaps[number]
  heap_at = barn.position(heap.spot)
  barn.hens[hen].queue = none
  if (heap_at - at).length() > pecking_distance {
    milling.walk_toward(edit barn, hen, column, row, heap_at)
  } else if has_landed(heap, barn.time()) {
    eat(edit barn, hen, number)
    barn.hens[hen].face(heap_at)
  }

  true
}

fn nearest_heap(barn: Barn, at: Vec2) -> Size? {
  var nearest: Size? = none, least_distance = noticing_distance
  for number, heap in barn.grain.heaps {
    distance = (barn.position(heap.spot) - at).length()
    if distance < least_distance { (nearest, least_distance) = (number, distance) }
  }

  nearest
}

fn has_landed(heap: Heap, time: F32) -> Bool {
  time > F32(heap.thrown_at) * tick_seconds + fall_seconds(F32(heap.height))
}

fn eat(edit barn: Barn, hen: HenId, heap: Size) {
  barn.eat_kernel(heap)
  milling.peck(edit barn, hen)
  if not barn.rng.chance(chance_of_filling) { return }
  barn.hens[hen].full_until = barn.time() + full_seconds
  if barn.rng.chance(ambition_when_fed) { barn.hens[hen].mood = :ambitious }
}
