// The barn and everything in it.
import random { Rng }
import ../rules/flock { Flock }
import ../rules/spots { Spot }
import ./hen { Hen }
import ./layout

pub data Barn { flock: Flock, hens: List<Hen>, rng: Rng }

// A barn with no rails or ramps, whose hens are scattered over the floor.
pub fn Barn.new(seed: Int, hen_count: Int = spots.flock_size) -> Barn {
  var rng = random.new(seed)
  var places =
    List.filled_by(spots.count - spots.first_on_floor, k => Spot(spots.first_on_floor + k))
  rng.shuffle(edit places)
  places.truncate(hen_count)

  hens = List.filled_by(hen_count, id => {
    :floor(column, row) = spots.place_of(places[id]) else panic("a hen began off the floor")
    Hen(id, layout.floor_position(column, row), seed)
  })

  Barn { flock: Flock(places), hens, rng }
}
