import random
import ./anatomy { Figure }
import ./animal
import ./bone_habit
import ./sketchbook { Sketchbook }

const giraffe: Figure = [-3, 4, 0, 1, 3, 0, 0, -1]

expect habits_in([]) is none

test "habits are averaged over the sketches" {
  book = Sketchbook {
    sketches: [
      Sketch { number: 1, original: giraffe, rebuilt: [-3, 6, 0, 1, 3, 0, 0, -1] },
      Sketch { number: 2, original: giraffe, rebuilt: [-2, 5, 1, 1, 4, 1, 1, 0] },
    ],
  }

  expect habits_in(book.sketches) == Habits {
    points: 91.0,
    size: 1.0,
    slips: [0.0, 2.0, 0.0, -1.0, 0.0, 0.0, 0.0, 0.0],
    leaning: Lean { verdict: :caricature, percent: 110 },
    tally: Tally { caricatures: 1, toned_down: 0 },
    habit: :unclear,
  }
}

// Two rounds each tone down by a step, and one exaggerates by three. A vote would go the other way.
test "the lean weighs every unusual bone together, and doesn't count verdicts" {
  book = Sketchbook {
    sketches: [
      Sketch { number: 1, original: giraffe, rebuilt: [-2, 4, 0, 1, 3, 0, 0, -1] },
      Sketch { number: 2, original: giraffe, rebuilt: [-3, 4, 0, 1, 6, 0, 0, -1] },
      Sketch { number: 3, original: giraffe, rebuilt: [-3, 3, 0, 1, 3, 0, 0, -1] },
    ],
  }

  expect habits_in(book.sketches)?.leaning == Lean { verdict: :caricature, percent: 103 }
}

// The model is the README's account of the score, in whole steps and with none of the rules' code.
test "habits agree with a plain model" (first: Sketch, rest: List<Sketch>) {
  sketches = [first] + rest
  var points = 0.0, sizes = 0.0, slips = [0.0; 8], had = 0.0, left = 0.0
  var odder = 0, plainer = 0, has_moved = false
  var outward = [0; 8], inward = [0; 8]
  for sketch in sketches {
    errors = List.filled_by(8, at => sketch.rebuilt[at] - sketch.original[at])
    size = F64(errors.sorted()[3] + errors.sorted()[4]) / 2.0
    var lost = 0.0
    gained_before = left - had
    for at, step in sketch.original {
      slip = F64(errors[at]) - size
      slips[at] += slip
      lost += 6.0 * slip.abs()
      if step.abs() >= 3 { had += F64(step.abs()) }
      if step.abs() >= 3 and slip != 0.0 { has_moved = true }
      if step.abs() >= 3 and slip * F64(step) > 0.0 { outward[at] += 1 }
      if step.abs() >= 3 and slip * F64(step) < 0.0 { inward[at] += 1 }
      if step >= 3 { left += max(F64(sketch.rebuilt[at]) - size, 0.0) }
      if step <= -3 { left -= min(F64(sketch.rebuilt[at]) - size, 0.0) }
    }

    points += max(100.0 - lost, 0.0)
    sizes += size
    if left - had > gained_before { odder += 1 }
    if left - had < gained_before { plainer += 1 }
  }

  count = F64(sketches.size)
  found = try habits_in(sketches)
  expect found.points == points / count and found.size == 2.0 * sizes / count
  expect found.slips == slips.map(slip => 2.0 * slip / count)
  expect (found.leaning.verdict == :caricature) == (left > had)
  expect (found.leaning.verdict == :toned_down) == (left < had)
  expect F64(found.leaning.percent) == if had == 0.0 { 100.0 } else { (100.0 * left / had).round() }
  expect found.tally == Tally { caricatures: odder, toned_down: plainer }

  has_lead = (odder - plainer).pow(2) > 4 * (odder + plainer)
  expect (found.habit == :caricature) == (has_lead and odder > plainer and left > had)
  expect (found.habit == :toned_down) == (has_lead and plainer > odder and left < had)
  expect (found.habit == :faithful) == not has_moved
  for at, place in Place.all {
    moves = bone_habit.moves(sketches, place)
    expect (moves.exaggerated, moves.toned_down) == (outward[at], inward[at])
  }
}

// Each bone is a step too long, a step too short or right, by chance.
fn player_with_no_lean(seed: Int) -> Sketchbook {
  var rng = random.new(seed), book = Sketchbook {}
  for at in 1..=20 {
    number = 20 * seed + at
    original = animal.invent(number).deal.original()
    var rebuilt = original
    for edit step in rebuilt { step += rng.between(-1, 1) }
    _ = book.add(Sketch { number, original, rebuilt })
  }

  book
}

// The rule's margin is two standard deviations, which chance passes about one time in twenty.
test "a player with no lean is seldom given a habit" {
  books = List.filled_by(400, player_with_no_lean)
  expect books.count(book => habits_in(book.sketches)?.habit != Habit.unclear) <= 24
}

test "a player with no lean is seldom given a habit for any of the eight bones" {
  books = List.filled_by(400, player_with_no_lean)
  named = books.count(book => {
    Place.all.any(place => bone_habit.moves(book.sketches, place).habit() is not none)
  })

  expect named <= 24
}
