// Where the page gets its animals. It's a port so that a test can show the same animal with other
// bones as its true ones, which no number would give, and see that the bench looks no different.
import ./rules/animal { Animal, Number }

pub port Menagerie {
  fetch(number: Number) -> Animal
}

pub data Invented {}

pub Invented is Menagerie {
  fn fetch(self, number: Number) -> Animal { animal.invent(number) }
}
