// Who stands where. Other modules can only change a Roost through these methods, so its rules hold
// whatever the hens or the viewer do.
import ./spots { HenId, Spot }

// `spot_of` has an item for each hen, and the other two lists have one for each spot.
pub type Roost {
  pub readonly spot_of: List<Spot>,
  pub readonly occupant: List<HenId?>,
  pub readonly is_built: List<Bool>,
}
  where spot_of.size <= spots.flock_size
    and occupant.size == spots.count
    and is_built.size == spots.count
  // Every hen stands on something that's really there, and has that spot to herself.
  claim every hen in 0..@spot_of.size {
    @is_built[@spot_of[hen]] and @occupant[@spot_of[hen]] == hen
  }
  // No spot is held for a hen who is somewhere else.
  claim every spot in 0..spots.count {
    if @occupant[spot] is some(hen) { hen < @spot_of.size and @spot_of[hen] == spot }
  }
  // The floor is always there, and has more spots than there are hens to fill them.
  claim every spot in spots.first_on_floor..spots.count { @is_built[spot] }
  claim @occupant.count(is_taken) == @spot_of.size

fn is_taken(occupant: HenId?) -> Bool { occupant is not none }

// A bare floor, with no hens on it.
pub fn Roost.new() -> Roost {
  claim result.spot_of.is_empty()
  claim every spot in 0..spots.first_on_floor { not result.is_built[spot] }

  Roost {
    spot_of: [],
    occupant: List.filled(spots.count, none),
    is_built: List.filled_by(spots.count, spot => spot >= spots.first_on_floor),
  }
}

pub fn Roost.is_free(self, spot: Spot) -> Bool {
  claim result == (@is_built[spot] and not @spot_of.has(spot))

  @is_built[spot] and @occupant[spot] is none
}

// Every hen is where she was, but for these two, who may be the same one.
pub spec fn moves_only(was: Roost, now: Roost, one: HenId, other: HenId) -> Bool {
  now.spot_of.size == was.spot_of.size and every hen in 0..was.spot_of.size {
    hen == one or hen == other or now.spot_of[hen] == was.spot_of[hen]
  }
}

// No other spot has been put up or taken down.
pub spec fn alters_only(was: Roost, now: Roost, spot: Spot) -> Bool {
  every other in 0..spots.count { other == spot or now.is_built[other] == was.is_built[other] }
}

spec fn floor_column(spot: Int) -> Int { (spot - spots.first_on_floor) % spots.columns }

// Where a hen comes down: at `wish` if that's a free spot on a ramp or the floor, and otherwise
// on the floor, in the nearest column that has room. There's always one.
pub fn Roost.landing(self, wish: Spot) -> Spot {
  claim never panics
  claim @is_free(result) and not spots.is_perch(result)
  claim if @is_free(wish) and not spots.is_perch(wish) {
    result == wish
  } else {
    spots.is_floor(result)
  }

  // The harm: she crosses the barn, past room that she could have had.
  claim every spot in spots.first_on_floor..spots.count {
    if spots.is_floor(wish) and @is_free(spot) {
      (floor_column(result) - floor_column(wish)).abs()
        <= (floor_column(spot) - floor_column(wish)).abs()
    }
  }

  if @is_free(wish) and not spots.is_perch(wish) { return wish }
  column = if spots.place_of(wish) is :floor(wished, _) { wished } else { 0 }
  for distance in 0..spots.columns {
    invariant every spot in spots.first_on_floor..spots.count {
      (floor_column(spot) - column).abs() >= distance or @occupant[spot] is not none
    }

    if @room_in(column - distance) is some(spot) { return spot }
    if @room_in(column + distance) is some(spot) { return spot }
  }

  // Only a floor with more hens on it than the whole flock could be full.
  proof count_join(@occupant[..spots.first_on_floor], @occupant[spots.first_on_floor..], is_taken)
  prove @occupant[spots.first_on_floor..].count(is_taken) > spots.flock_size
  panic("the floor is full")
}

// A free spot in one column of the floor.
fn Roost.room_in(self, column: Int) -> Spot? {
  claim if result is some(spot) {
    spots.is_floor(spot) and floor_column(spot) == column and @occupant[spot] is none
  } else {
    every spot in spots.first_on_floor..spots.count {
      floor_column(spot) != column or @occupant[spot] is not none
    }
  }

  for row in 0..spots.floor_rows {
    invariant every spot in spots.first_on_floor..spots.first_on_floor + row * spots.columns {
      floor_column(spot) != column or @occupant[spot] is not none
    }

    spot = try spots.on_floor(column, row)
    if @occupant[spot] is none { return spot }
  }

  none
}

// Lets one more hen into the barn.
pub fn Roost.admit(edit self, wish: Spot) {
  require @spot_of.size < spots.flock_size
  claim @spot_of.size == old @spot_of.size + 1 and @spot_of.starts_with(old @spot_of)
  claim @is_built == old @is_built

  spot = @landing(wish)
  @occupant[spot] = @spot_of.size
  @spot_of.push(spot)
}

// Moves a hen if the spot is free, and returns whether it was.
pub fn Roost.move(edit self, hen: HenId, to: Spot) -> Bool {
  require hen < @spot_of.size
  claim result == (old self).is_free(to)
  claim if result { @spot_of[hen] == to } else { identical(self, old self) }
  claim moves_only(old self, self, hen, hen) and @is_built == old @is_built

  if not @is_free(to) { return false }
  @occupant[@spot_of[hen]] = none
  @occupant[to] = hen
  @spot_of[hen] = to
  true
}

// The winner takes the loser's spot, and the loser comes down on a ramp or the floor.
pub fn Roost.displace(edit self, winner: HenId, loser: HenId, wish: Spot) {
  require winner < @spot_of.size and loser < @spot_of.size and winner != loser
  claim never panics
  claim moves_only(old self, self, winner, loser) and @is_built == old @is_built
  claim @spot_of[winner] == old @spot_of[loser]
  claim not spots.is_perch(@spot_of[loser])
  claim @spot_of[loser] == wish or spots.is_floor(@spot_of[loser])
  claim if (old self).is_free(wish) and not spots.is_perch(wish) { @spot_of[loser] == wish }

  prize = @spot_of[loser]
  _ = @move(loser, @landing(wish))
  _ = @move(winner, prize)
}

// Two hens change places.
pub fn Roost.swap(edit self, one: HenId, other: HenId) {
  require one < @spot_of.size and other < @spot_of.size
  claim moves_only(old self, self, one, other) and @is_built == old @is_built
  claim @spot_of[one] == old @spot_of[other] and @spot_of[other] == old @spot_of[one]

  (hers, theirs) = (@spot_of[one], @spot_of[other])
  @spot_of[one] = theirs
  @spot_of[other] = hers
  @occupant[theirs] = one
  @occupant[hers] = other
}

pub fn Roost.build(edit self, spot: Spot) {
  claim @is_built[spot] and alters_only(old self, self, spot) and @spot_of == old @spot_of

  @is_built[spot] = true
}

// Takes away a perch or a step. Whoever stood there comes down on a ramp or the floor.
pub fn Roost.dismantle(edit self, spot: Spot, wish: Spot) {
  require not spots.is_floor(spot)
  claim never panics
  claim not @is_built[spot] and alters_only(old self, self, spot)
  claim @spot_of.size == old @spot_of.size
  claim every hen in 0..@spot_of.size {
    if (old @spot_of)[hen] == spot {
      not spots.is_perch(@spot_of[hen]) and (@spot_of[hen] == wish or spots.is_floor(@spot_of[hen]))
    } else {
      @spot_of[hen] == (old @spot_of)[hen]
    }
  }

  if @occupant[spot] is some(hen) { _ = @move(hen, @landing(wish)) }
  @is_built[spot] = false
}

// The rule as a hen would put it: nobody is ever sitting on me.
pub proof fn no_two_hens_share_a_spot(roost: Roost, one: HenId, other: HenId) {
  require one < roost.spot_of.size and other < roost.spot_of.size and one != other
  claim roost.spot_of[one] != roost.spot_of[other]
}
