// The viewer sets a perched hen on her neighbor.
import ../rules/flock { Flock }
import ../rules/roost
import ../rules/spots { HenId }
import ./barn { Barn }
import ./contests
import ./dusk
import ./perch { Perch }
import ./profile { name_of }

// In widths, from her middle to the other hen's.
const farthest_rival = 6

// As the viewer sees them.
pub table Side | across: Int {
  left         | -1
  right        | 1
}

// What came of a press. Only the first two are contests.
pub type Upshot =
  | won(rival: HenId)
  | lost(rival: HenId)
  | dares_not(rival: HenId)
  | cut_off_from(rival: HenId)
  | nobody_near(side: Side)
  | not_perched
  | too_dark

pub fn Upshot.is_contest(self) -> Bool { self is :won(_) | :lost(_) }

pub fn Upshot.line(self) -> Text {
  match self {
    :won(rival) => "She beat {name_of(rival)}."
    :lost(rival) => "She lost to {name_of(rival)}."
    :dares_not(rival) => "She won't peck {name_of(rival)}, who has beaten her."
    :cut_off_from(rival) => "She's cut off from {name_of(rival)}."
    :nobody_near(side) => "Nobody is near enough on her {side.name}."
    :not_perched => "She has left her perch."
    :too_dark => "It's too dark."
  }
}

// How many widths to that side of her another hen sits, if both are perched at the same height.
// These two are apart from the code's own search, so that a slip in that can't hide.
spec fn widths_to(birds: Flock, hen: HenId, side: Side, other: HenId) -> Int? {
  :perch(column, tier) = spots.place_of(birds.spot_of(hen)) else return none
  :perch(their_column, their_tier) = spots.place_of(birds.spot_of(other)) else return none
  widths = if side == :left { column - their_column } else { their_column - column }
  if their_tier == tier and widths > 0 { widths } else { none }
}

spec fn is_nearest(birds: Flock, hen: HenId, side: Side, rival: HenId) -> Bool {
  rival < birds.size()
    and widths_to(birds, hen, side, rival) is some(widths)
    and widths <= 6
    and every other in 0..birds.size() {
      if widths_to(birds, hen, side, other) is some(theirs) { theirs >= widths }
    }
}

// The card is a tick behind the barn, so she may not be on a perch any more.
pub fn egg_on(edit barn: Barn, hen: HenId, side: Side) -> Upshot {
  require hen < barn.hens.size
  spec was = old barn.flock

  // There's a contest unless it's dark, nobody is near, or one of the two older rules forbids it.
  claim (result is :won(_) | :lost(_))
    == (not (old barn.dusk >= dusk.dark) and any rival in 0..was.size() {
      is_nearest(was, hen, side, rival)
        and not flock.remembers(was.memories, hen, rival, :lost_to)
        and (old barn).are_together(hen, rival)
    })

  // It's one contest, with that nearest hen, and the result says who won. Else nothing changes.
  claim if result is :won(rival) | :lost(rival) {
    is_nearest(was, hen, side, rival) and barn.contests == old barn.contests + 1
  } else {
    identical(barn, old barn)
  }

  claim if result is :won(rival) {
    flock.is_one_meeting(was.memories, barn.flock.memories, hen, :beat, rival, :lost_to)
      and barn.flock.spot_of(hen) == was.spot_of(rival)
      and not spots.is_perch(barn.flock.spot_of(rival))
      and roost.moves_only(was.roost, barn.flock.roost, hen, rival)
  }

  claim if result is :lost(rival) {
    flock.is_one_meeting(was.memories, barn.flock.memories, hen, :lost_to, rival, :beat)
      and barn.flock.roost == was.roost
  }

  // The harm: a press costs her her own perch, or strands a hen who could get down before.
  claim spots.is_perch(barn.flock.spot_of(hen)) == spots.is_perch(was.spot_of(hen))
  claim every other in 0..was.size() { (old barn).is_cut_off(other) or not barn.is_cut_off(other) }

  if barn.dusk >= dusk.dark { return :too_dark }
  if not spots.is_perch(barn.flock.spot_of(hen)) { return :not_perched }
  rival = nearest_sitter(barn, hen, side) else return :nobody_near(side)

  // `hold` would refuse this too, but only after a toss of the coin that alters the evening.
  if barn.flock.fears(hen, rival) { return :dares_not(rival) }
  if not barn.can_get_to(hen, barn.flock.spot_of(rival)) { return :cut_off_from(rival) }
  if contests.hold(edit barn, hen, rival) == :won { :won(rival) } else { :lost(rival) }
}

// She looks past empty perches, and across any that are missing.
fn nearest_sitter(barn: Barn, hen: HenId, side: Side) -> HenId? {
  claim every other in 0..barn.flock.size() {
    is_nearest(barn.flock, hen, side, other) == (result == other)
  }

  from = try Perch.of(barn, hen)
  for distance in 1..=farthest_rival {
    invariant every other in 0..barn.flock.size() {
      if widths_to(barn.flock, hen, side, other) is some(widths) { widths >= distance }
    }

    if from.offset(side.across * distance).sitter(barn) is some(rival) { return rival }
  }

  none
}
