// The viewer sets a perched hen on her neighbor.
import ../rules/spots { HenId }
import ./barn { Barn }
import ./contests
import ./dusk
import ./perch { Perch }
import ./profile { name_of }

// In widths, from her middle to the other hen's.
const farthest_rival = 6

// As the viewer sees them.
pub table Side | across: Int {
  left         | -1
  right        | 1
}

// What came of a press. Only the first two are contests.
pub type Upshot =
  | won(rival: HenId)
  | lost(rival: HenId)
  | dares_not(rival: HenId)
  | cut_off_from(rival: HenId)
  | nobody_near(side: Side)
  | not_perched
  | too_dark

pub fn Upshot.is_contest(self) -> Bool { self is :won(_) | :lost(_) }

pub fn Upshot.line(self) -> Text {
  match self {
    :won(rival) => "She beat {name_of(rival)}."
    :lost(rival) => "She lost to {name_of(rival)}."
    :dares_not(rival) => "She won't peck {name_of(rival)}, who has beaten her."
    :cut_off_from(rival) => "She's cut off from {name_of(rival)}."
    :nobody_near(side) => "Nobody is near enough on her {side.name}."
    :not_perched => "She has left her perch."
    :too_dark => "It's too dark."
  }
}

// The card is a tick behind the barn, so she may not be on a perch any more.
pub fn egg_on(edit barn: Barn, hen: HenId, side: Side) -> Upshot {
  require hen < barn.hens.size

  if barn.dusk >= dusk.dark { return :too_dark }
  perch = Perch.of(barn, hen) else return :not_perched
  rival = nearest_sitter(barn, perch, side) else return :nobody_near(side)

  // `hold` would refuse this too, but only after a toss of the coin that alters the evening.
  if barn.flock.fears(hen, rival) { return :dares_not(rival) }
  if not barn.can_get_to(hen, barn.flock.spot_of(rival)) { return :cut_off_from(rival) }
  if contests.hold(edit barn, hen, rival) == :won { :won(rival) } else { :lost(rival) }
}

// She looks past empty perches, and across any that are missing.
fn nearest_sitter(barn: Barn, from: Perch, side: Side) -> HenId? {
  for distance in 1..=farthest_rival {
    if from.offset(side.across * distance).sitter(barn) is some(rival) { return rival }
  }

  none
}
