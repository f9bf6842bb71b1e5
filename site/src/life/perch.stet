// A place on a rail, and how a hen gets into it when the rail is crowded.
import shading { Vec2 }
import ../rules/spots { HenId, Spot }
import ./barn { Barn }
import ./layout

// How many hens will shuffle along to make room for one more.
pub const longest_shuffle = 26

// Each hen in a shuffle moves this much later than the one who nudged her.
const nudge_seconds: F32 = 0.035

// There needn't be a rail here, and it may even be outside the barn.
pub data Perch { column: Int, tier: Int }

pub fn Perch.near(at: Vec2) -> Perch {
  Perch { column: layout.column_at(at), tier: layout.tier_at(at) }
}

pub fn Perch.of(barn: Barn, hen: HenId) -> Perch? {
  :perch(column, tier) = spots.place_of(barn.flock.spot_of(hen)) else return none
  Perch { column, tier }
}

pub fn Perch.offset(self, across: Int, up: Int = 0) -> Perch {
  Perch { column: @column + across, tier: @tier + up }
}

// Its spot, if there's a rail here.
pub fn Perch.spot(self, barn: Barn) -> Spot? {
  spot = try spots.perch(@column, @tier)
  if barn.flock.roost.is_built[spot] { spot } else { none }
}

pub fn Perch.sitter(self, barn: Barn) -> HenId? { barn.flock.hen_at(spots.perch(@column, @tier)) }

// How far along the same rail the nearest empty perch is, counting to the left as negative.
pub fn Perch.nearest_gap(self, barn: Barn, limit: Int = longest_shuffle) -> Int? {
  right = @gap_toward(barn, 1, limit)
  @gap_toward(barn, -1, (right else limit + 1) - 1) else right
}

fn Perch.gap_toward(self, barn: Barn, side: Int, limit: Int) -> Int? {
  for distance in 0..=limit {
    if barn.flock.is_free(try @offset(side * distance).spot(barn)) { return side * distance }
  }

  none
}

// How many empty perches a shuffle from here could reach.
pub fn Perch.room(self, barn: Barn) -> Int {
  var room = 0
  for side in [-1, 1] {
    for distance in max(side, 0)..=longest_shuffle {
      spot = @offset(side * distance).spot(barn) else break
      if barn.flock.is_free(spot) { room += 1 }
    }
  }

  room
}

// A hen takes this perch, and everyone between it and the gap shuffles along by one.
pub fn Perch.squeeze_in(self, edit barn: Barn, hen: HenId, gap: Int) {
  side = if gap < 0 { -1 } else { 1 }
  for distance in reverse 0..gap.abs() {
    nudged = @offset(side * distance).sitter(barn) else panic("the gap wasn't the nearest")
    delay: F32 = if barn.is_busy(nudged) { 0 } else { F32(distance + 3) * nudge_seconds }
    @offset(side * (distance + 1)).seat(edit barn, nudged, delay)
    barn.hens[nudged].ruffled_at = barn.time() + delay
  }

  @seat(edit barn, hen, 0)
}

fn Perch.seat(self, edit barn: Barn, hen: HenId, delay: F32) {
  spot = @spot(barn) else panic("there's no rail here")
  if not barn.go(hen, spot, walk_seconds: 0.24, delay: delay) { panic("the perch is taken") }
}
