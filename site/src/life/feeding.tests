import ./climbing
import ./helpers { add_rail, barn_at_bedtime, hens_where, run_for, seat }

test "hens gather to a handful and eat all of it" {
  var barn = barn_at_bedtime(2000)
  heap_at = vec2(20, 15)
  near_before = barn.hens.count(hen => (hen.motion.to - heap_at).length() < 12)
  expect scatter(edit barn, heap_at)
  run_for(edit barn, 6)
  expect barn.hens.count(hen => (hen.motion.to - heap_at).length() < 12) > 2 * near_before
  expect 0 < barn.grain.eaten < grain.handful

  run_for(edit barn, 40)
  expect barn.grain.heaps.is_empty() and barn.grain.eaten == grain.handful
  expect barn.hens.count(hen => hen.full_until > 0) > 150
}

// Hens 0 to 99 are on a high rail, and the rest are on a low one. Grain is dropped between them.
fn drop_between_rails(at_dusk: F32) -> Barn {
  var barn = Barn(1, hen_count: 200, dusk: at_dusk)
  for tier in [10, 40] { add_rail(edit barn, tier, 54, 100) }
  for hen in 0..200 {
    seat(edit barn, hen, 54 + hen % 100, if hen < 100 { 40 } else { 10 })
  }

  expect scatter(edit barn, vec2(0, -40))
  barn
}

test "grain tempts down only the hens that it falls past" {
  barn = drop_between_rails(0.6)
  tempted = hens_where(barn, hen => spots.is_floor(barn.flock.spot_of(hen)))
  expect not tempted.is_empty() and tempted.all(hen => 142 <= hen <= 157)
}

test "a hen who is flying down to where grain is thrown doesn't hang in the air" {
  var barn = barn_at_bedtime(1)
  add_rail(edit barn, 52, 104, 1)
  seat(edit barn, 0, 104, 52)
  barn.ticks += 100
  climbing.fly_down(edit barn, 0)
  barn.ticks += 8

  landing = barn.flock.spot_of(0)
  expect scatter(edit barn, vec2(barn.position(landing).x, -100))
  motion = barn.hens[0].motion
  expect barn.flock.spot_of(0) != landing
  expect motion.position(barn.time() + 1) != motion.position(barn.time())
}

test "nobody stirs for grain in the dark" {
  var barn = drop_between_rails(1)
  run_for(edit barn, 5)
  expect barn.flock.roost.spot_of.all(spots.is_perch) and barn.grain.eaten == 0
}

test "the floor takes only so many handfuls" {
  var barn = barn_at_bedtime(0)
  for _ in 0..grain.most_heaps { expect scatter(edit barn, vec2(500, -500)) }
  expect not scatter(edit barn, vec2(0, 0))
}

test "many who have eaten their fill want a fight, and in the afternoon nobody else does" {
  var barn = Barn(1, hen_count: 2000)
  expect scatter(edit barn, vec2(20, 15))
  run_for(edit barn, 30)
  fed = barn.hens.count(hen => hen.full_until > 0)
  ambitious = barn.hens.filter(hen => hen.mood == :ambitious)
  expect ambitious.all(hen => hen.full_until > 0) and fed / 4 < ambitious.size < fed * 3 / 4
}
