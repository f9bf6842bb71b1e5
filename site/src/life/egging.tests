import shading { vec2 }
import ../rules/memory { Bond }
import ./evening
import ./helpers { add_rail, add_ramp, hens_where, perch_at, run_for, seat }
import ./plans
import ./profile { Profile }
import ./tally { Tally }

const ada = 0
const bess = 1
const cora = 2
const dot = 3

const rail = 20

// One rail, from column 94 to 113, with a ramp to its left end. Each hen sits in her own column.
fn barn_with(columns: [Int], seed: Int = 1) -> Barn {
  var barn = Barn(seed, hen_count: columns.size, dusk: 0.6)
  add_rail(edit barn, rail, 94, 20)
  add_ramp(edit barn, vec2(-11, 5), vec2(-11, -33))
  for hen, column in columns { seat(edit barn, hen, column, rail) }
  barn
}

fn saw_out(edit barn: Barn, first_column: Int, length: Int) {
  barn.remove_perches(List.filled_by(length, k => perch_at(first_column + k, rail)))
}

fn card(barn: Barn, hen: HenId) -> List<(HenId, Bond)> {
  Profile.of(barn, hen).memories.map(known => (known.hen, known.bond))
}

fn is_contest_with(upshot: Upshot, rival: HenId) -> Bool {
  upshot == :won(rival) or upshot == :lost(rival)
}

// Returns the line of a press by Ada that has to leave the hens, and their luck, as they were.
fn refusal(edit barn: Barn, side: Side) -> Text {
  var before = copy barn
  upshot = egg_on(edit barn, ada, side)
  expect not upshot.is_contest() and Tally.of(barn) == Tally.of(before)
  expect barn.flock == before.flock and barn.hens == before.hens
  expect barn.rng.float() == before.rng.float()
  upshot.line()
}

test "a press brings one contest, which either hen may win, and the line agrees" {
  set_time_limit(5m)
  var wins = 0
  for seed in 0..200 {
    var barn = barn_with([100, 101], seed: seed)
    upshot = egg_on(edit barn, ada, :right)
    expect Tally.of(barn).contests == 1
    if barn.flock.spot_of(ada) == perch_at(101, rail) {
      wins += 1
      expect barn.flock.is_free(perch_at(100, rail)) and Perch.of(barn, bess) is none
      expect card(barn, ada) == [(bess, Bond.beat)] and card(barn, bess) == [(ada, Bond.lost_to)]
      expect upshot.line() == "She beat Agnes Barleybottom."
      expect Profile.of(barn, bess).doing == "Knocked off her perch, as hen 1 of a ripple"
    } else {
      expect barn.flock.roost.spot_of == [perch_at(100, rail), perch_at(101, rail)]
      expect card(barn, ada) == [(bess, Bond.lost_to)] and card(barn, bess) == [(ada, Bond.beat)]
      expect upshot.line() == "She lost to Agnes Barleybottom." and barn.falls.is_empty()
    }
  }

  expect 0 < wins < 200
}

test "the contest is with the nearest hen on that side, and nobody else is touched" {
  var barn = barn_with([102, 103, 100, 101], seed: each(0..6))
  expect is_contest_with(egg_on(edit barn, ada, :left), dot)
  expect barn.flock.spot_of(cora) == perch_at(100, rail) and card(barn, cora).is_empty()
  expect barn.flock.spot_of(bess) == perch_at(103, rail) and card(barn, bess).is_empty()
}

test "she turns on a friend, and the result replaces their friendship" {
  (strong, hers, theirs) = each((ada, Bond.beat, Bond.lost_to), (bess, Bond.lost_to, Bond.beat))
  var barn = barn_with([100, 101, 110])
  barn.hens[strong].pluck = 1_000_000
  barn.befriend(ada, bess)
  for hen in [ada, bess] { barn.befriend(hen, cora) }
  expect is_contest_with(egg_on(edit barn, ada, :right), bess)
  expect card(barn, ada) == [(bess, hers), (cora, Bond.friend)]
  expect card(barn, bess) == [(ada, theirs), (cora, Bond.friend)]
}

test "she goes six widths past empty perches, or across a gap of two" {
  side = each(Side.left, Side.right)
  var far = barn_with([103, if side == :left { 97 } else { 109 }])
  expect is_contest_with(egg_on(edit far, ada, side), bess)

  var sawn = barn_with([103, if side == :left { 100 } else { 106 }])
  saw_out(edit sawn, if side == :left { 101 } else { 104 }, 2)
  expect is_contest_with(egg_on(edit sawn, ada, side), bess)
}

test "seven widths is too far, and a hen at another height doesn't count" {
  var barn = barn_with([103, 96, 94, 110])
  add_rail(edit barn, rail + 1, 94, 20)
  seat(edit barn, cora, 102, rail + 1)
  expect refusal(edit barn, :left) == "Nobody is near enough on her left."
  expect refusal(edit barn, :right) == "Nobody is near enough on her right."
}

test "she won't peck a hen who has beaten her, nor pass over that hen for the next" {
  var barn = barn_with([100, 101, 102])
  barn.hens[bess].pluck = 1_000_000
  expect egg_on(edit barn, ada, :right) == :lost(bess)
  expect refusal(edit barn, :right) == "She won't peck Agnes Barleybottom, who has beaten her."
}

test "once she has forgotten a defeat she tries again, and loses to the hen who remembers it" {
  var barn = barn_with([100, 101, 105, 106, 107, 108, 109, 110])
  expect barn.challenge(ada, bess, false, 0) == :lost
  for friend in 2..8 { barn.befriend(ada, friend) }
  barn.hens[ada].pluck = 1_000_000
  expect egg_on(edit barn, ada, :right) == :lost(bess) and barn.contests == 1
}

test "there's no contest across a gap that cuts off either hen, or both" {
  (columns, side) = each(([100, 105, 99], Side.right), ([105, 100, 99], Side.left))
  var barn = barn_with(columns)
  saw_out(edit barn, 101, 4)
  if each(true, false) { barn.remove_ramp(0) }
  expect refusal(edit barn, side) == "She's cut off from Agnes Barleybottom."
}

test "a wide gap is no bar between two hens within reach, nor is being cut off together" {
  var apart = barn_with([100, 106])
  saw_out(edit apart, 101, 5)
  add_ramp(edit apart, vec2(10, 5), vec2(10, -33))
  expect is_contest_with(egg_on(edit apart, ada, :right), bess)

  var stranded = barn_with([100, 101])
  stranded.remove_ramp(0)
  expect stranded.is_cut_off(ada) and is_contest_with(egg_on(edit stranded, ada, :right), bess)
}

test "she doesn't look past the wall, to the far end of the next height" {
  var barn = barn_with([100, 101])
  for (hen, column, tier) in [(ada, spots.columns - 1, 0), (bess, 0, 1)] {
    add_rail(edit barn, tier, column, 1)
    seat(edit barn, hen, column, tier)
  }

  expect refusal(edit barn, :right) == "Nobody is near enough on her right."
  expect egg_on(edit barn, bess, :left) == :nobody_near(:left)
}

test "the drowsiest hens fight, but nobody does in the dark, or from a ramp or the floor" {
  var barn = barn_with([95, 96])
  barn.dusk = dusk.dark
  expect refusal(edit barn, :right) == "It's too dark."

  barn.dusk = 0.999
  for spot in [spots.on_ramp(0, barn.ramp(0).steps - 1), spots.first_on_floor] {
    expect barn.go(ada, spot) and refusal(edit barn, :right) == "She has left her perch."
  }

  seat(edit barn, ada, 95, rail)
  expect is_contest_with(egg_on(edit barn, ada, :right), bess)
}

test "presses between the slices of a busy evening each begin a ripple, and lose no body" {
  set_time_limit(10m)
  var barn = Barn(3, dusk: 0.6), losers = Set<HenId>(), passed_on = Set<HenId>()
  plans.build(edit barn, :great_roost)
  run_for(edit barn, 90)
  for press in 0..600 {
    evening.run_slice(edit barn, press % evening.slices)
    for fall in barn.falls {
      if fall.ripple == 2 and losers.has(fall.winner) { passed_on.add(fall.winner) }
    }

    // The hen who has moved last may still be in the air, or may have just won in a ripple.
    perched = hens_where(barn, hen => Perch.of(barn, hen) is not none)
    hen = perched.max_by(hen => barn.hens[hen].motion.end()) else panic("nobody is perched")
    upshot = egg_on(edit barn, hen, Side.all[press % 2])
    expect barn.hens[hen].motion.to == barn.position_of(hen)
    :won(rival) = upshot else continue
    losers.add(rival)
    expect barn.hens[rival].mood == :displaced(1) and barn.falls.last()?.loser == rival
    expect barn.hens[rival].motion.to == barn.position_of(rival)
  }

  expect losers.size > 30 and passed_on.size > 10
}
