const giraffe: Figure = [-3, 4, 0, 1, 3, 0, 0, -1]

test "a full sketchbook drops its oldest sketch" {
  var book = Sketchbook {}
  expect book.habits() is none
  for number in 1..=51 {
    expect book.add(Sketch { number, original: giraffe, rebuilt: giraffe })
  }

  expect book.sketches.size == 50 and book.sketches[0].number == 51 and not book.has(1)
}

test "habits are averaged over the sketches" {
  book = Sketchbook {
    sketches: [
      Sketch { number: 1, original: giraffe, rebuilt: [-3, 6, 0, 1, 3, 0, 0, -1] },
      Sketch { number: 2, original: giraffe, rebuilt: [-2, 5, 1, 1, 4, 1, 1, 0] },
    ],
  }

  expect book.habits() == Habits {
    points: 91.0,
    size: 1.0,
    slips: [0.0, 2.0, 0.0, -1.0, 0.0, 0.0, 0.0, 0.0],
    leaning: Lean { verdict: :caricature, percent: 110 },
  }
}
