// One hen, as the viewer is told about her.
import ../rules/memory { Bond }
import ../rules/spots { HenId }
import ./barn { Barn }
import ./comfort
import ./dusk
import ./hen { Plumage }

// A hundred of each make a different name for every hen.
const given_names = """
    Ada Agnes Alma Anise Audrey Babs Beryl Bess Betty Biddy Blanche Bonnie Bridie Cissy Clara Clover
    Connie Cora Daisy Daphne Delia Dilys Dolly Dora Doris Dot Edie Edna Effie Elsie Enid Esme Ethel
    Etta Fern Flo Freda Gertie Ginger Gladys Goldie Greta Gwen Hattie Hazel Hetty Hilda Ida Iris Ivy
    Jean Joan Josie June Kitty Lettie Lil Lottie Mabel Madge Maisie Marge Martha Maud Mavis Meg Midge
    Millie Minnie Moira Molly Muriel Myrtle Nan Nell Nora Olive Opal Pansy Pearl Peg Penny Phyllis
    Polly Poppy Prue Queenie Rita Rose Ruby Sadie Sybil Tansy Thelma Tilly Una Vera Violet Wilma Winnie
    """.words()
  .list()

const family_starts = [
  "Barley", "Bramble", "Clucken", "Corn", "Feather", "Hay", "Nettle", "Oat", "Peck", "Thistle",
]

const family_ends = [
  "bottom", "by", "comb", "foot", "ham", "stock", "more", "wick", "wing", "worth",
]

pub fn name_of(hen: HenId) -> Text {
  "{given_names[hen % 100]} {family_starts[hen / 100 % 10]}{family_ends[hen / 1000]}"
}

pub data Memory { key hen: HenId, bond: Bond, plumage: Plumage }

pub data Profile {
  hen: HenId,
  plumage: Plumage,
  doing: Text,
  is_perched: Bool,
  is_cut_off: Bool,
  memories: List<Memory>,
}

pub fn Profile.of(barn: Barn, hen: HenId) -> Profile {
  memories = barn.flock.memories.of[hen].map(known => Memory {
    hen: known.hen,
    bond: known.bond,
    plumage: barn.hens[known.hen].plumage,
  })

  Profile {
    hen,
    plumage: barn.hens[hen].plumage,
    doing: doing(barn, hen),
    is_perched: spots.is_perch(barn.flock.spot_of(hen)),
    is_cut_off: barn.is_cut_off(hen),
    memories,
  }
}

fn doing(barn: Barn, hen: HenId) -> Text {
  (is_dark, mood) = (barn.dusk >= dusk.dark, barn.hens[hen].mood)
  match spots.place_of(barn.flock.spot_of(hen)) {
    :perch(_, tier) => {
      company = if comfort.is_beside_friend(barn, hen) {
        "beside a friend"
      } else {
        "with no friend beside her"
      }

      "{if is_dark { "Asleep" } else { "Perched" }} on rail {tier + 1}, {company}"
    }
    :ramp(_, _) if is_dark => "Asleep on a ramp"
    :floor(_, _) if is_dark => "Asleep on the floor"
    _ if mood is :displaced(ripple) => "Knocked off her perch, as hen {ripple} of a ripple"
    :ramp(_, _) if barn.is_cut_off(hen) => "Waiting on a ramp"
    :ramp(_, _) if mood == :calm => "Filing up a ramp"
    :ramp(_, _) => "On a ramp, and spoiling for a fight"
    :floor(_, _) if barn.hens[hen].queue is some(queue) and barn.is_sleepy(hen) => if queue
        is :ramp(_) {
      "Queuing for a ramp"
    } else {
      "Making for a low rail"
    }
    :floor(_, _) => "Scratching about on the floor"
  }
}
