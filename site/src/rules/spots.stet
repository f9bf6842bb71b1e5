// Every place where a hen could ever stand has a number, whether or not it has been built yet.
// The perches come first, then the steps of the ramps, and then the floor from back to front.

pub const flock_size = 10_000

pub const columns = 208
pub const tiers = 72
pub const most_ramps = 48
pub const most_steps = 320
pub const floor_rows = 76

pub const first_step = tiers * columns
pub const first_on_floor = first_step + most_ramps * most_steps
pub const count = first_on_floor + floor_rows * columns

pub type HenId = Int where 0 <= it < flock_size
pub type Spot = Int where 0 <= it < count

// Tier 0 is the lowest, and row 0 is against the back wall.
pub type Place =
  | perch(column: Int, tier: Int)
  | ramp(number: Int, step: Int)
  | floor(column: Int, row: Int)

pub fn is_perch(spot: Spot) -> Bool { spot < first_step }

pub fn is_floor(spot: Spot) -> Bool { spot >= first_on_floor }

pub fn place_of(spot: Spot) -> Place {
  claim (result is :perch(_, _)) == is_perch(spot)
  claim (result is :floor(_, _)) == is_floor(spot)

  if is_perch(spot) { return :perch(spot % columns, spot / columns) }
  if is_floor(spot) {
    return :floor((spot - first_on_floor) % columns, (spot - first_on_floor) / columns)
  }

  :ramp((spot - first_step) / most_steps, (spot - first_step) % most_steps)
}

pub fn perch(column: Int, tier: Int) -> Spot? {
  claim if result is some(spot) { place_of(spot) == :perch(column, tier) }

  if 0 <= column < columns and 0 <= tier < tiers { tier * columns + column } else { none }
}

// These three are for a spot that's known to be a perch.
pub fn column_of(perch_spot: Spot) -> Int { perch_spot % columns }

pub fn tier_of(perch_spot: Spot) -> Int { perch_spot / columns }

pub fn perch_above(perch_spot: Spot) -> Spot? {
  if perch_spot + columns < first_step { perch_spot + columns } else { none }
}

// Every perch at so many of the lowest heights, built or not.
pub fn lowest_perches(heights: Int) -> List<Spot> {
  List.filled_by(heights * columns, spot => Spot(spot))
}

pub fn on_ramp(number: Int, step: Int) -> Spot {
  require 0 <= number < most_ramps and 0 <= step < most_steps
  claim place_of(result) == :ramp(number, step)

  first_step + number * most_steps + step
}

pub fn on_floor(column: Int, row: Int) -> Spot? {
  claim if result is some(spot) { place_of(spot) == :floor(column, row) }

  if not (0 <= column < columns and 0 <= row < floor_rows) { return none }
  first_on_floor + row * columns + column
}

// Hens on different spots are in different places, and not just under different numbers.
pub proof fn no_two_spots_are_one_place(one: Spot, other: Spot) {
  claim (place_of(one) == place_of(other)) == (one == other)
}
