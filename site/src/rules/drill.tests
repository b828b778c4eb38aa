import json
import ./salvage
import ./sketchbook { Sketchbook }
import ./wording
import ../testing/samples { drill_with }

// Adds a drill, and returns what's said of it.
fn finish(edit book: Sketchbook, finished: Drill) -> List<Text> {
  earlier = book.add_drill(finished) else return [wording.miss(finished)]
  [wording.miss(finished), wording.progress(finished, earlier)]
}

fn misses(book: Sketchbook, place: Place) -> Text {
  book.drills_of(place).map(wording.miss).join(", ")
}

test "a drill is compared with the latest of its bone and look, and each bone keeps five" {
  var book = Sketchbook {}
  expect finish(edit book, drill_with(:neck, :glance, [1, 0, 1, 0, -4, 0])) == ["15% off"]
  expect finish(edit book, drill_with(:neck, :glance, [1, -1, 1, 0, 0, 0]))
    == ["7% off", "Closer than last time (15%)"]

  var large = drill_with(:neck, :study, [0; 6])
  for edit round in large.rounds {
    for edit step in round.rebuilt { step += 1 }
  }

  expect finish(edit book, large) == ["0% off"]
  expect finish(edit book, drill_with(:neck, :glance, [0, 0, 0, -3, 0, 0]))
    == ["7% off", "Same as last time"]
  expect finish(edit book, drill_with(:neck, :glance, [1, -1, 1, -1, 0, 0]))
    == ["10% off", "Further off than last time (7%)"]
  expect finish(edit book, drill_with(:tail, :glance, [2; 6])) == ["32% off"]
  expect misses(book, :neck) == "15% off, 7% off, 0% off, 7% off, 10% off"

  expect finish(edit book, drill_with(:neck, :look, [-2; 6])) == ["32% off"]
  expect misses(book, :neck) == "7% off, 0% off, 7% off, 10% off, 32% off"
  expect misses(book, :tail) == "32% off"
}

test "a drill is compared with one that it pushes out, but not with one that had already gone" {
  var book = Sketchbook {}
  for look in [Look.study, :look, :glance, :glance, :glance] {
    _ = book.add_drill(drill_with(:neck, look, [1; 6]))
  }

  expect finish(edit book, drill_with(:neck, :study, [1; 6])) == ["15% off", "Same as last time"]
  _ = book.add_drill(drill_with(:neck, :glance, [1; 6]))
  expect finish(edit book, drill_with(:neck, :look, [1; 6])) == ["15% off"]
}

// The model is the README's account of the miss, in whole steps and with none of the rules' code.
test "the miss agrees with a plain model" (place: Place, rounds: [Sketch; 6]) {
  var total = 0.0
  for round in rounds {
    errors = List.filled_by(8, at => round.rebuilt[at] - round.original[at])
    total += (F64(errors[Int(place)]) - F64(errors.sorted()[3] + errors.sorted()[4]) / 2.0).abs()
  }

  percent = (100.0 * F64(1.15).pow(total / 6.0) - 100.0).round()
  finished = Drill { place, look: :look, rounds: rounds.map(round => round) }
  expect wording.miss(finished) == "{percent.to_fixed(0)}% off"
}

test "rounds and drills are read back as they were saved" (sketches: List<Sketch>, place: Place) {
  book = Sketchbook { sketches, drills: Look.all.map(look => drill_with(place, look, [1; 6])) }
  expect salvage.read_saved(json.encode(book)) == book
}
