// A drill that's under way, and how its animals are drawn.
import random { Rng }
import ./anatomy { Figure, Place, Step }
import ./animal { Animal, Number, animal_count }
import ./drill { Drill, Rounds }
import ./lean
import ./look { Look }
import ./sketch { Sketch }
import ./sketchbook { Sketchbook }

// The lengths that a drilled bone may have.
const drilled_steps: List<Step> = [-5, -4, -3, 3, 4, 5]

// `done` has the puppets that have been finished, in order.
pub data Practice { place: Place, done: List<Sketch> = [] }

// The drill to save, once its sixth puppet is finished.
pub fn Practice.finished(self, look: Look) -> Drill? {
  claim (result is none) == (@done.size != 6)
  claim if result is some(whole) {
    whole.place == @place and whole.look == look and whole.rounds == @done
  }

  Drill { place: @place, look, rounds: try Rounds.of(@done) }
}

// The length is chosen first, since most animals that would suit a drill have its bone long.
pub fn Practice.draw(self, book: Sketchbook, edit rng: Rng) -> Animal {
  claim every seen in @done { seen.number != result.number }
  claim every seen in book.sketches { seen.number != result.number }
  claim result.deal.drilled == @place and result.deal.original()[Int(@place)].abs() >= 3

  // If the other two were both long, the heap would show that this one had to be short.
  claim any other: Place { other != @place and result.deal.original()[Int(other)] >= 3 }
  claim any other: Place { other != @place and result.deal.original()[Int(other)] <= -3 }

  step = drilled_steps[rng.below(drilled_steps.size)]
  loop {
    var beast = animal.invent(rng.between(1, animal_count))
    beast.deal.drilled = @place
    original = beast.deal.original()
    if original[Int(@place)] == step and @may_bring(beast.number, original, book) { return beast }
  }
}

fn Practice.may_bring(self, number: Number, original: Figure, book: Sketchbook) -> Bool {
  lean.is_unusual(original[Int(@place)])
    and Place.all.any(other => other != @place and lean.is_long(original[Int(other)]))
    and Place.all.any(other => other != @place and lean.is_short(original[Int(other)]))
    and not book.has(number)
    and not @done.any(seen => seen.number == number)
}
