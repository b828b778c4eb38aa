// Where the page gets its animals. It asks a port so that a test can show the same animal with
// other true bones, which no number would give, and see that the bench looks no different.
import random
import ./rules/anatomy { Place, place_count }
import ./rules/animal { Animal, Number }
import ./rules/deal { Build, Deal }
import ./rules/picks { Pick, Picks }
import ./rules/practice { Practice }
import ./rules/sketchbook { Sketchbook }

pub data Truth { number: Number, builds: [Build; place_count], rungs: [Pick; place_count] }

pub port Menagerie {
  other_truth() -> [Pick; place_count]?
  other_drill_truth(place: Place) -> Truth?
}

pub data Invented {}

pub Invented is Menagerie {
  fn other_truth(self) -> [Pick; place_count]? { none }
  fn other_drill_truth(self, place: Place) -> Truth? { none }
}

pub fn fetch(number: Number) -> Animal {
  var beast = animal.invent(number)
  if Menagerie.other_truth() is some(rungs) { beast.deal.picks = Picks(rungs) }
  beast
}

pub fn fetch_for(practice: Practice, book: Sketchbook) -> Animal {
  if Menagerie.other_drill_truth(practice.place) is some(truth) {
    var dealt = Deal(truth.builds, Picks(truth.rungs))
    dealt.drilled = practice.place
    return Animal { ..animal.invent(truth.number), deal: dealt }
  }

  var rng = random.new(Random.bytes(8).load_le64(0))
  practice.draw(book, edit rng)
}
