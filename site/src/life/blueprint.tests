import random { Rng }
import shading { Vec2, vec2 }
import ./carpentry { Stroke }
import ./dusk
import ./feeding
import ./helpers { add_rail, add_ramp, barn_at_bedtime, run_for, seat }
import ./plans { Plan }
import ./tally { Tally }

test "a patch that's sawn in the dark comes back empty, and nothing else changes" {
  set_time_limit(5m)
  var barn = Barn(2, dusk: 0.6)
  plans.build(edit barn, :great_roost)
  run_for(edit barn, 40)
  barn.dusk = dusk.dark
  expect feeding.scatter(edit barn, vec2(0, 10))
  at_dark = barn

  carpentry.saw_rails(edit barn, Stroke { from: vec2(-30, -95), to: vec2(-20, -95), radius: 5 })
  sawn = Blueprint.of(barn)
  Blueprint.of(at_dark).restore(edit barn)
  run_for(edit barn, 2)

  expect Tally.of(barn).perches == 9866 and Tally.of(barn).perched < Tally.of(at_dark).perched - 50
  for hen, spot in at_dark.flock.roost.spot_of {
    if spots.is_perch(spot) and not sawn.has_perch[spot] {
      expect barn.flock.is_free(spot) and spots.is_floor(barn.flock.spot_of(hen))
    } else {
      expect barn.flock.spot_of(hen) == spot and barn.hens[hen] == at_dark.hens[hen]
    }
  }

  expect barn.flock.memories == at_dark.flock.memories and barn.grain == at_dark.grain
  expect barn.dusk == dusk.dark and barn.contests == at_dark.contests
}

test "hens fall from the timber that goes, and not from a ramp that's drawn just like it" {
  var barn = barn_at_bedtime(4)
  add_rail(edit barn, 10, 100, 1)
  add_ramp(edit barn, vec2(0, 5), vec2(0, -30))
  earlier = Blueprint.of(barn)
  add_rail(edit barn, 10, 101, 1)
  add_ramp(edit barn, vec2(0, 5), vec2(0, -30))
  for k in 0..2 {
    seat(edit barn, k, 100 + k, 10)
    expect barn.go(k + 2, spots.on_ramp(k, 20))
  }

  earlier.restore(edit barn)
  expect barn.flock.roost.spot_of.map(spots.is_floor) == [false, true, false, true]
}

test "a hen isn't carried over to another ramp that had the same number" {
  var barn = barn_at_bedtime(1)
  plans.build(edit barn, :great_roost)
  earlier = Blueprint.of(barn)
  plans.build(edit barn, :rainbow)
  expect barn.go(0, spots.on_ramp(3, 20))
  earlier.restore(edit barn)
  expect Blueprint.of(barn) == earlier and spots.is_floor(barn.flock.spot_of(0))
}

test "each ready-made roost reads back from its text" {
  var barn = Barn(1, hen_count: 0)
  plans.build(edit barn, each(Plan.all))
  expect Blueprint.read(Blueprint.of(barn).to_text()) == Blueprint.of(barn)
}

// In or around the barn.
fn any_point(edit rng: Rng) -> Vec2 {
  vec2(F32(rng.float()) * 296 - 148, F32(rng.float()) * 185 - 130)
}

test "whatever is drawn and sawn is put up again from its text, exactly" (seed: u16) {
  set_time_limit(5m)
  var rng = random.new(seed), barn = Barn(1, hen_count: 0)
  for _ in 0..100 {
    if carpentry.fitted_ramp(any_point(edit rng), any_point(edit rng)) is some(ramp) {
      carpentry.add_ramp(edit barn, ramp)
    }
  }

  (from, to) = (any_point(edit rng), any_point(edit rng))
  carpentry.lay_rails(edit barn, Stroke { from, to, radius: 30 })
  carpentry.saw_rails(edit barn, Stroke { from, to, radius: 2 })
  _ = carpentry.remove_ramp_near(edit barn, from, 30)

  kept = Blueprint.read(Blueprint.of(barn).to_text()) else panic("it was refused")
  var reopened = Barn(2, hen_count: 0)
  kept.restore(edit reopened)
  expect reopened.flock.roost.is_built == barn.flock.roost.is_built and reopened.ramps == barn.ramps
}

// Written out by hand, since browsers have this format in their keeping.
fn kept_text(perch: Spot, ramp: Str) -> Text {
  has_perch = List.filled_by(14_976, spot => "{spot == perch}").join(",")
  `{"has_perch":[` + has_perch + `],"ramps":[` + "null,".repeat(47) + ramp + "]}"
}

const upright = `{"foot":{"x":0,"y":5},"top":{"x":0,"y":-30},"steps":44}`

test "a roost that a browser has kept can be read" {
  kept = Blueprint.read(kept_text(300, upright)) else panic("it was refused")
  expect kept.has_perch.find(true) == 300 and kept.has_perch.count(it => it) == 1
  expect kept.ramps[47] == Ramp { foot: vec2(0, 5), top: vec2(0, -30), steps: 44 }
}

test "text that isn't a whole roost is refused" {
  whole = kept_text(300, upright)
  for text in ["", "cluck", "null", `{}`, `{"has_perch":[],"ramps":[]}`, whole[..whole.size - 1]] {
    expect Blueprint.read(text) is none
  }

  expect Blueprint.read(kept_text(300, "{upright},{upright}")) is none
}

test "a perch in the sky is refused" {
  expect Blueprint.read(kept_text(spots.first_step - 1, upright)) is none
}

test "a ramp that no drag could make is refused" {
  ramp = each(
    `{"foot":{"x":0,"y":5},"top":{"x":0,"y":-130},"steps":169}`,        // Through the roof.
    `{"foot":{"x":-134,"y":31},"top":{"x":-100,"y":-55},"steps":116}`,  // Out and in again.
    `{"foot":{"x":105,"y":5},"top":{"x":105,"y":-30},"steps":44}`,      // Too near the wall.
    `{"foot":{"x":0,"y":5},"top":{"x":35,"y":5},"steps":44}`,           // Lying on the floor.
    `{"foot":{"x":0,"y":-3},"top":{"x":0,"y":-38},"steps":44}`,         // Just off the floor.
    `{"foot":{"x":0,"y":-30},"top":{"x":0,"y":5},"steps":44}`,          // Upside down.
    `{"foot":{"x":0,"y":-30},"top":{"x":0,"y":-30},"steps":2}`,         // Too short.
    `{"foot":{"x":0,"y":5},"top":{"x":0,"y":-30},"steps":300}`,
    `{"foot":{"x":0,"y":5},"top":{"x":0,"y":-30},"steps":1}`,
    `{"foot":{"x":0,"y":5},"top":{"x":0,"y":-1e39},"steps":44}`,
  )
  expect Blueprint.read(kept_text(300, ramp)) is none
}
