// The player's past attempts, and the habits that show over several of them.
import json { Json }
import ./anatomy { Figure, Place, place_count }
import ./animal { Number }
import ./lean { Lean }
import ./score { Score }

pub const capacity = 50

// The original's lengths are saved too, so a sketch stays true if animals are ever invented anew.
pub data Sketch { key number: Number, original: Figure, rebuilt: Figure }
pub Sketch is Json

pub fn Sketch.marks(self) -> Score { score.compare(@original, @rebuilt) }
pub fn Sketch.features(self) -> List<lean.Feature> { lean.features(@original, @marks()) }

// The newest sketch comes first.
pub data Sketchbook { sketches: List<Sketch> = [] }
pub Sketchbook is Json

pub fn Sketchbook.has(self, number: Number) -> Bool {
  @sketches.any(sketch => sketch.number == number)
}

// A second try at an animal isn't kept, since by then the player has seen the answer.
pub fn Sketchbook.add(edit self, sketch: Sketch) -> Bool {
  claim result == (every kept in old @sketches { kept.number != sketch.number })
  claim if not result { identical(self, old self) }

  // The latest 50 are kept. The number is written out, so that a change to `capacity` is noticed.
  claim if result {
    @sketches == [sketch] + old @sketches[..min(@sketches.size, 49)]
  }

  if @has(sketch.number) { return false }
  @sketches.truncate(capacity - 1)
  @sketches.insert(0, sketch)
  true
}

// These are averages, and the size and the slips are in half steps. The lean is judged over all of
// the animals' unusual features together.
pub data Habits { points: F64, size: F64, slips: [F64; place_count], leaning: Lean }

pub fn Sketchbook.habits(self) -> Habits? {
  claim (result is none) == @sketches.is_empty()
  claim if result is some(found) {
    found.leaning == lean.judge(@sketches.flat_map(sketch => {
      lean.features(sketch.original, score.compare(sketch.original, sketch.rebuilt))
    }))
  }

  if @sketches.is_empty() { return none }
  scores = @sketches.map(sketch => sketch.marks())
  var slips = [0.0; place_count]
  for at, place in Place.all { slips[at] = average(scores, marks => marks.slip(place)) }
  Habits {
    points: average(scores, marks => marks.points()),
    size: average(scores, marks => marks.size),
    slips,
    leaning: lean.judge(@sketches.flat_map(sketch => sketch.features())),
  }
}

fn average(scores: [Score], of: fn(Score) -> Int) -> F64 { F64(scores.sum(of)) / F64(scores.size) }
