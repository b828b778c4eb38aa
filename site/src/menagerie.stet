// Where the page gets its animals. It asks a port so that a test can show the same animal with
// other true bones, which no number would give, and see that the bench looks no different.
import ./rules/anatomy { place_count }
import ./rules/animal { Animal, Number }
import ./rules/picks { Pick, Picks }

pub port Menagerie {
  other_truth() -> [Pick; place_count]?
}

pub data Invented {}

pub Invented is Menagerie {
  fn other_truth(self) -> [Pick; place_count]? { none }
}

pub fn fetch(number: Number) -> Animal {
  var beast = animal.invent(number)
  if Menagerie.other_truth() is some(rungs) { beast.deal.picks = Picks(rungs) }
  beast
}
