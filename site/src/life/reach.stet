// Which timber a hen could get to from the floor. The rest falls into islands, each of which is all
// the timber that hops join together.
import ../rules/spots { Spot }
import ./hops { Piece, Timber, piece_count }

// The island that has the floor in it, and all the timber that's within reach.
pub const mainland = 0

// The search found a piece as its `turn`th, by a hop from another, or began there if `from` is
// none.
data Finding { island: Int, turn: Size, from: Piece? }

pub type Reach { pub readonly timber: Timber, found: List<Finding?> }
  where found.size == piece_count
  claim every piece in 0..piece_count {
    (@found[piece] is not none) == @timber.has(piece)
      and if @timber.is_entrance(piece) { @found[piece]?.island == mainland }
  }
  claim is_closed(@timber, @found) and is_traced(@timber, @found)

// No hop leaves an island.
spec fn is_closed(timber: Timber, found: [Finding?]) -> Bool {
  every one in 0..piece_count {
    every other in 0..piece_count {
      if timber.is_hop(one, other) { found[one]?.island == found[other]?.island }
    }
  }
}

// Each piece leads back by hops to an entrance, or to the piece that its island is numbered after.
spec fn is_traced(timber: Timber, found: [Finding?]) -> Bool {
  every piece in 0..piece_count {
    if found[piece] is some(it) {
      timber.has(piece)
        and if it.from is some(from) {
          timber.is_hop(from, piece)
            and found[from] is some(earlier)
            and earlier.island == it.island
            and earlier.turn < it.turn
        } else {
          can_begin(timber, piece, it.island)
        }
    }
  }
}

spec fn can_begin(timber: Timber, piece: Piece, island: Int) -> Bool {
  if island == mainland { timber.is_entrance(piece) } else { island == piece + 1 }
}

// What hasn't been built is on no island of its own.
pub fn Reach.island_of(self, piece: Piece) -> Int { @found[piece]?.island else mainland }

pub fn Reach.island_at(self, spot: Spot) -> Int {
  @island_of(hops.piece_at(spot) else return mainland)
}

pub fn Reach.is_cut_off(self, spot: Spot) -> Bool { @island_at(spot) != mainland }

// A ramp is all one piece, so its steps are on the same island.
pub fn Reach.island_of_ramp(self, number: Int) -> Int {
  require 0 <= number < spots.most_ramps
  claim every step in 0..spots.most_steps { @island_at(spots.on_ramp(number, step)) == result }

  @island_of(spots.first_step + number)
}

pub fn Reach.is_ramp_cut_off(self, number: Int) -> Bool { @island_of_ramp(number) != mainland }

// Whether a hen at one spot could get to the other. She can always fly down to the floor.
pub fn Reach.leads(self, from: Spot, to: Spot) -> Bool {
  spots.is_floor(to) or @island_at(from) == @island_at(to)
}

pub fn Reach.cut_off_perches(self) -> List<Spot> {
  claim result.all(spots.is_perch)
  claim every spot in 0..spots.count {
    result.has(spot) == (spots.is_perch(spot) and @timber.is_built[spot] and @is_cut_off(spot))
  }

  var perches = List<Spot>()
  for spot in 0..spots.first_step {
    if @is_cut_off(spot) { perches.push(spot) }
  }

  perches
}

pub fn Reach.of(take timber: Timber) -> Reach {
  claim identical(result.timber, timber)
  claim never panics

  var found: List<Finding?> = List.filled(piece_count, none)
  for piece in 0..piece_count {
    invariant every other in 0..piece_count {
      if found[other] is some(it) {
        it.island == mainland
      } else {
        other >= piece or not timber.is_entrance(other)
      }
    }

    if found[piece] is none and timber.is_entrance(piece) {
      flood(timber, edit found, piece, mainland)
    }
  }

  for piece in 0..piece_count {
    invariant every other in 0..piece_count {
      (if timber.is_entrance(other) { found[other]?.island == mainland })
        and if other < piece and timber.has(other) { found[other] is not none }
    }

    if found[piece] is none and timber.has(piece) { flood(timber, edit found, piece, piece + 1) }
  }

  Reach { timber, found }
}

// What was found before is as it was, and the queue has all that has been found since, in turn.
spec fn is_queued(was: [Finding?], found: [Finding?], queue: [Piece], island: Int) -> Bool {
  was.size == piece_count
    and found.size == piece_count
    and (every turn, piece in queue {
      was[piece] is none and found[piece] is some(it) and it.island == island and it.turn == turn
    })
    and every piece in 0..piece_count {
      found[piece] == was[piece]
        or (found[piece] is some(it) and it.turn < queue.size and queue[it.turn] == piece)
    }
}

// Finds every piece that hops join to `start`.
fn flood(timber: Timber, edit found: List<Finding?>, start: Piece, island: Int) {
  proved require found.size == piece_count and is_closed(timber, found) and is_traced(timber, found)
  proved require found[start] is none and timber.has(start) and can_begin(timber, start, island)
  claim never panics
  claim found.size == piece_count and is_closed(timber, found) and is_traced(timber, found)
  claim found[start] is not none
  claim every piece in 0..piece_count {
    found[piece] == (old found)[piece]
      or ((old found)[piece] is none and found[piece]?.island == island)
  }

  var queue: List<Piece> = [start], turn = 0, ramps = ramps_to_find(timber, found)
  found[start] = Finding { island, turn, from: none }
  while turn < queue.size {
    invariant is_queued(old found, found, queue, island) and is_traced(timber, found)
    invariant every done in 0..turn {
      every other in 0..piece_count {
        if is_direct_hop(timber, queue[done], other) { found[other] is not none }
      }
    }

    from = queue[turn]
    if from >= spots.first_step { ramps = ramps_to_find(timber, found) }
    spec before = found
    for k, piece in new_hops(timber, found, ramps, from) {
      invariant is_queued(old found, found, queue, island) and is_traced(timber, found)
      invariant every other in 0..piece_count { before[other] is none or found[other] is not none }
      invariant every other in new_hops(timber, before, ramps, from)[..k] {
        found[other] is not none
      }

      if found[piece] is not none { continue }
      found[piece] = Finding { island, turn: queue.size, from }
      queue.push(piece)
    }

    turn += 1
  }

  prove every one in 0..piece_count {
    every other in 0..piece_count {
      if found[one] is not none and timber.is_hop(one, other) { found[other] is not none }
    }
  } by {
    direct_hops_suffice(timber, found, one, other)
  }
}

// A hop that she couldn't have made shorter by first stepping along her rail.
spec fn is_direct_hop(timber: Timber, from: Piece, to: Piece) -> Bool {
  across = to % spots.columns - from % spots.columns
  timber.is_hop(from, to)
    and not (from < spots.first_step
      and to < spots.first_step
      and ((across > 1 and timber.is_built[from + 1])
        or (across < -1 and timber.is_built[from - 1])))
}

proof fn direct_hops_suffice(timber: Timber, found: [Finding?], from: Piece, to: Piece) {
  require found.size == piece_count
  require every one in 0..piece_count {
    every other in 0..piece_count {
      if found[one] is not none and is_direct_hop(timber, one, other) { found[other] is not none }
    }
  }

  decreases (to % spots.columns - from % spots.columns).abs()
  claim if found[from] is not none and timber.is_hop(from, to) { found[to] is not none }

  if timber.is_hop(from, to) and not is_direct_hop(timber, from, to) {
    nearer = if to % spots.columns > from % spots.columns { from + 1 } else { from - 1 }
    direct_hops_suffice(timber, found, nearer, to)
  }
}

spec fn has_ramps_to_find(ramps: [Piece], timber: Timber, found: [Finding?]) -> Bool {
  every piece in spots.first_step..piece_count {
    if timber.has(piece) and found[piece] is none { ramps.has(piece) }
  }
}

fn ramps_to_find(timber: Timber, found: [Finding?]) -> List<Piece> {
  proved require found.size == piece_count
  claim has_ramps_to_find(result, timber, found)

  var ramps = List<Piece>()
  for piece in spots.first_step..piece_count {
    if timber.has(piece) and found[piece] is none { ramps.push(piece) }
  }

  ramps
}

// The pieces that are a hop away, and haven't been found yet. This runs for every perch at each
// stroke of a drag, so it leaves the longer hops to the perches beside this one. It works in spots'
// numbers, since a stretch of rail is then one range of them, for the loop and for its proof.
fn new_hops(timber: Timber, found: [Finding?], ramps: [Piece], from: Piece) -> List<Piece> {
  proved require found.size == piece_count and has_ramps_to_find(ramps, timber, found)
  claim never panics
  claim every piece in result { timber.is_hop(from, piece) }
  claim every piece in 0..piece_count {
    if found[piece] is none and is_direct_hop(timber, from, piece) { result.has(piece) }
  }

  var pieces = List<Piece>()
  if from >= spots.first_step {
    add_hops(timber, found, from, 0, spots.first_step, edit pieces)
  } else {
    (column, tier) = (from % spots.columns, from / spots.columns)
    left = if column > 0 and timber.is_built[from - 1] {
      column - 1
    } else {
      max(column - hops.most_columns, 0)
    }

    right = min(
      column + (if timber.is_built[from + 1] { 1 } else { hops.most_columns }) + 1,
      spots.columns,
    )
    for row in max(tier - hops.most_tiers, 0)..min(tier + hops.most_tiers + 1, spots.tiers) {
      invariant every piece in 0..row * spots.columns {
        if found[piece] is none and is_direct_hop(timber, from, piece) { pieces.has(piece) }
      }

      add_hops(
        timber,
        found,
        from,
        row * spots.columns + left,
        row * spots.columns + right,
        edit pieces,
      )
    }
  }

  for ramp in ramps {
    if found[ramp] is none and timber.is_hop(from, ramp) { pieces.push(ramp) }
  }

  pieces
}

fn add_hops(
  timber: Timber,
  found: [Finding?],
  from: Piece,
  first: Int,
  end: Int,
  edit pieces: List<Piece>,
) {
  proved require found.size == piece_count and 0 <= first <= end <= piece_count
  claim never panics
  claim every piece in 0..piece_count {
    pieces.has(piece)
      == ((old pieces).has(piece)
        or (first <= piece < end and found[piece] is none and timber.is_hop(from, piece)))
  }

  for piece in first..end {
    if found[piece] is none and timber.has(piece) and timber.is_hop(from, piece) {
      pieces.push(piece)
    }
  }
}

// One rail is never partly within reach.
pub proof fn neighbors_share_an_island(reach: Reach, one: Spot, other: Spot) {
  require spots.is_perch(one) and reach.timber.is_built[one] and reach.timber.is_built[other]
  require one / spots.columns == other / spots.columns and (one - other).abs() == 1
  claim reach.island_at(one) == reach.island_at(other)

  prove reach.timber.is_hop(one, other)
}

// A hen could take this way from the floor, one piece after another.
spec fn is_way_up(timber: Timber, way: [Piece]) -> Bool {
  way.size > 0
    and timber.is_entrance(way[0])
    and every k in 1..way.size { timber.is_hop(way[k - 1], way[k]) }
}

// Nothing that a hen could get to is called out of reach.
pub proof fn every_way_ends_within_reach(reach: Reach, way: [Piece]) {
  require is_way_up(reach.timber, way)
  claim reach.island_of(way[way.size - 1]) == mainland

  if way.size > 1 { every_way_ends_within_reach(reach, way[..way.size - 1]) }
}

spec fn way_to(reach: Reach, piece: Piece) -> [Piece] {
  decreases reach.found[piece]?.turn else 0

  from = reach.found[piece]?.from else return [piece]
  way_to(reach, from) + [piece]
}

// She could get to all the rest.
pub proof fn all_within_reach_has_a_way(reach: Reach, piece: Piece) {
  require reach.timber.has(piece) and reach.island_of(piece) == mainland
  decreases reach.found[piece]?.turn else 0
  claim is_way_up(reach.timber, way_to(reach, piece)) and way_to(reach, piece).last() == piece

  if reach.found[piece]?.from is some(from) { all_within_reach_has_a_way(reach, from) }
}
