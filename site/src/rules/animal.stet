// Invents an animal from its number. The same number always gives the same animal, so that one can
// be sent to a friend.
import random { Rng }
import ./anatomy { place_count }
import ./deal { Build, Deal }
import ./picks { Pick, Picks }

pub const animal_count = 999_999

pub type Number = Int where 1 <= it <= animal_count

pub type Head = horned | beaked | toothed | tusked
pub type Ridge = low | humped | sailed
pub type TailTip = pointed | clubbed | spiked

// What the bones look like. It's the same for the originals and the spares.
pub data Looks { head: Head, ridge: Ridge, tail_tip: TailTip }

pub data Animal { number: Number, name: Text, looks: Looks, deal: Deal }

pub fn invent(number: Number) -> Animal {
  var rng = random.new(number)
  name = "{one_of(edit rng, haunts)} {one_of(edit rng, stems)}{one_of(edit rng, endings)}"
  looks = Looks {
    head: one_of(edit rng, Head.all),
    ridge: one_of(edit rng, Ridge.all),
    tail_tip: one_of(edit rng, TailTip.all),
  }

  // The picks are drawn by themselves, so that they owe nothing to what the player can see.
  builds = invent_builds(edit rng)
  var rungs: [Pick; place_count] = [0; place_count]
  for edit pick in rungs { pick = rng.between(-1, 1) }
  Animal { number, name, looks, deal: Deal(builds, Picks(rungs)) }
}

// Three places are unusual. One is always long and one short, so that a caricature can't be had
// just by choosing long bones.
fn invent_builds(edit rng: Rng) -> [Build; place_count] {
  var builds = [Build.ordinary; place_count]
  builds[0] = :long
  builds[1] = :short
  builds[2] = if rng.chance(0.7) { :long } else { :short }
  rng.shuffle(edit builds)
  builds
}

fn one_of<T: Copy>(edit rng: Rng, choices: [T]) -> T {
  rng.choice(choices) else panic("there's nothing to choose from")
}

// None of these words hints at a length.
const haunts: List<Text> = [
  "Marsh", "Attic", "Velvet", "Midnight", "Chalk", "Orchard", "Belfry", "Thistle", "Harbor",
  "Bashful", "Royal", "Moorland", "Cellar", "Whistling", "Solemn", "Bramble",
]

const stems: List<Text> = [
  "Grib", "Snor", "Wom", "Plod", "Quag", "Mur", "Clab", "Fen", "Trum", "Bog", "Skel", "Jab",
]

const endings: List<Text> = [
  "alope", "odon", "aroo", "ocet", "ibou", "adillo", "olin", "ock", "inger", "let",
]
