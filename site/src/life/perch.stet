// A place on a rail, and how a hen gets into it when the rail is crowded.
import shading { Vec2 }
import ../rules/flock { Flock }
import ../rules/spots { HenId, Spot }
import ./barn { Barn, keeps_memories }
import ./layout
import ./reach

// How many hens will shuffle along to make room for one more.
pub const longest_shuffle = 26

// Each hen in a shuffle moves this much later than the one who nudged her.
const nudge_seconds: F32 = 0.035

// There needn't be a rail here, and it may even be outside the barn.
pub data Perch { column: Int, tier: Int }

pub fn Perch.near(at: Vec2) -> Perch {
  Perch { column: layout.column_at(at), tier: layout.tier_at(at) }
}

pub fn Perch.of(barn: Barn, hen: HenId) -> Perch? {
  :perch(column, tier) = spots.place_of(barn.flock.spot_of(hen)) else return none
  Perch { column, tier }
}

pub fn Perch.position(self) -> Vec2 { layout.perch_position(@column, @tier) }

pub fn Perch.offset(self, across: Int, up: Int = 0) -> Perch {
  Perch { column: @column + across, tier: @tier + up }
}

// Its spot, if there's a rail here.
pub fn Perch.spot(self, barn: Barn) -> Spot? {
  spot = try spots.perch(@column, @tier)
  if barn.flock.roost.is_built[spot] { spot } else { none }
}

// Whether there's a rail here that she could get to.
pub fn Perch.is_open_to(self, barn: Barn, hen: HenId) -> Bool {
  @spot(barn) is some(spot) and barn.can_get_to(hen, spot)
}

// This is apart from the code's own question, so that a slip in that can't hide.
pub spec fn Perch.is_on_her_island(self, barn: Barn, hen: HenId) -> Bool {
  spots.perch(@column, @tier) is some(spot)
    and barn.reach.island_at(spot) == barn.reach.island_at(barn.flock.spot_of(hen))
}

pub fn Perch.sitter(self, barn: Barn) -> HenId? { barn.flock.hen_at(spots.perch(@column, @tier)) }

// There's an empty perch this far along the rail, and a hen on every perch before it. The proofs
// here work in spots' numbers, since a stretch of rail is then one range of them.
pub spec fn Perch.has_gap_at(self, flock: Flock, gap: Int) -> Bool {
  here = @tier * spots.columns + @column
  0 <= @tier < spots.tiers
    and 0 <= @column < spots.columns
    and 0 <= @column + gap < spots.columns
    and flock.roost.is_built[here + gap]
    and every spot in here + min(gap, 0)..=here + max(gap, 0) {
      (flock.roost.occupant[spot] is none) == (spot == here + gap)
    }
}

// How far along the same rail the nearest empty perch is, counting to the left as negative.
pub fn Perch.nearest_gap(self, barn: Barn, limit: Int = longest_shuffle) -> Int? {
  claim if result is some(gap) { @has_gap_at(barn.flock, gap) and gap.abs() <= limit }

  right = @gap_toward(barn, 1, limit)
  @gap_toward(barn, -1, (right else limit + 1) - 1) else right
}

fn Perch.gap_toward(self, barn: Barn, side: Int, limit: Int) -> Int? {
  proved require side == 1 or side == -1
  claim if result is some(gap) { @has_gap_at(barn.flock, gap) and 0 <= gap * side <= limit }

  for distance in 0..=limit {
    if barn.flock.is_free(try @offset(side * distance).spot(barn)) { return side * distance }
  }

  none
}

// How many empty perches a shuffle from here could reach.
pub fn Perch.room(self, barn: Barn) -> Int {
  var room = 0
  for side in [-1, 1] {
    for distance in max(side, 0)..=longest_shuffle {
      spot = @offset(side * distance).spot(barn) else break
      if barn.flock.is_free(spot) { room += 1 }
    }
  }

  room
}

// She's where she was, or on the next perch of the same rail.
spec fn is_nudge(from: Spot, to: Spot) -> Bool {
  to == from
    or (spots.is_perch(from)
      and from / spots.columns == to / spots.columns
      and (to - from).abs() == 1)
}

// A hen takes this perch, and everyone between it and the gap shuffles along by one.
pub fn Perch.squeeze_in(self, edit barn: Barn, hen: HenId, gap: Int) {
  require hen < barn.hens.size
  proved require @has_gap_at(barn.flock, gap) and @is_on_her_island(barn, hen)
  claim never panics
  claim barn.flock.spot_of(hen) == spots.perch(@column, @tier)
  claim keeps_memories(old barn, barn)

  // The harm: a shuffle pushes someone off the end of a rail, or drags her along it.
  claim every other, was in old barn.flock.roost.spot_of {
    other == hen or is_nudge(was, barn.flock.spot_of(other))
  }

  side = if gap < 0 { -1 } else { 1 }
  spec here = @tier * spots.columns + @column
  for distance in reverse 0..gap.abs() {
    invariant @has_gap_at(barn.flock, side * distance) and @is_on_her_island(barn, hen)
    invariant every other, was in old barn.flock.roost.spot_of {
      barn.flock.spot_of(other)
        == (if distance <= (was - here) * side < gap.abs() { was + side } else { was })
    }

    nudged = @offset(side * distance).sitter(barn) else panic("the gap wasn't the nearest")
    delay: F32 = if barn.is_busy(nudged) { 0 } else { F32(distance + 3) * nudge_seconds }

    // The next perch is free and on her island, so she isn't refused.
    proof reach.neighbors_share_an_island(
      barn.reach,
      here + side * distance,
      here + side * (distance + 1),
    )
    prove barn.flock.spot_of(nudged) == here + side * distance
    prove @offset(side * (distance + 1)).spot(barn) == here + side * (distance + 1)
    prove barn.flock.is_free(here + side * (distance + 1))
    prove barn.can_get_to(nudged, here + side * (distance + 1))
    @offset(side * (distance + 1)).seat(edit barn, nudged, delay)
    barn.hens[nudged].ruffled_at = barn.time() + delay
  }

  @seat(edit barn, hen, 0)
}

fn Perch.seat(self, edit barn: Barn, hen: HenId, delay: F32) {
  spot = @spot(barn) else panic("there's no rail here")
  if not barn.go(hen, spot, walk_seconds: 0.24, delay: delay) { panic("the perch is taken") }
}
