// What the player does to one bone when it's unusual. An average can't show that, since a long neck
// that's made longer cancels a short one that's made shorter.
import ./anatomy { Place }
import ./habit { Habit, clear_leader }
import ./lean { Treatment }
import ./score
import ./sketch { Sketch }

// How many rounds moved the bone away from ordinary, and how many moved it the other way.
pub data Moves { exaggerated: Size, toned_down: Size }

// How many half steps a sketch lengthened this bone by, with the size taken out.
spec fn drift(sketch: Sketch, place: Place) -> Int {
  2 * (sketch.rebuilt[Int(place)] - sketch.original[Int(place)])
    - score.compare(sketch.original, sketch.rebuilt).size
}

spec fn went_outward(sketch: Sketch, place: Place) -> Bool {
  sketch.original[Int(place)] >= 3 and drift(sketch, place) > 0
    or sketch.original[Int(place)] <= -3 and drift(sketch, place) < 0
}

spec fn went_inward(sketch: Sketch, place: Place) -> Bool {
  sketch.original[Int(place)] >= 3 and drift(sketch, place) < 0
    or sketch.original[Int(place)] <= -3 and drift(sketch, place) > 0
}

pub fn moves(sketches: [Sketch], place: Place) -> Moves {
  claim result.exaggerated == sketches.count(sketch => went_outward(sketch, place))
  claim result.toned_down == sketches.count(sketch => went_inward(sketch, place))

  Moves {
    exaggerated: sketches.count(sketch => treatment(sketch, place) is some(:exaggerated)),
    toned_down: sketches.count(sketch => treatment(sketch, place) is some(:toned_down | :reversed)),
  }
}

// This is none if the bone wasn't unusual.
fn treatment(sketch: Sketch, place: Place) -> Treatment? {
  step = sketch.original[Int(place)]
  if not lean.is_unusual(step) { return none }
  lean.Feature { place, step, slip: sketch.marks().slip(place) }.treatment()
}

// It's stricter than the overall habit, since eight bones give eight chances of a false alarm.
pub fn Moves.habit(self) -> Habit? {
  spec more = max(@exaggerated, @toned_down)
  spec fewer = min(@exaggerated, @toned_down)
  claim (result is not none) == ((more - fewer) * (more - fewer) > 6 * (more + fewer))

  // Nobody is given a habit for a few stray rounds, or one that goes against the counts.
  claim if result is some(named) {
    named == :caricature and @exaggerated >= @toned_down + 7
      or named == :toned_down and @toned_down >= @exaggerated + 7
  }

  clear_leader(@exaggerated, @toned_down, 6)
}
