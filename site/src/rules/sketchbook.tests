import ./anatomy { Figure }

const giraffe: Figure = [-3, 4, 0, 1, 3, 0, 0, -1]

test "a full sketchbook drops its oldest sketch" {
  var book = Sketchbook {}
  for number in 1..=51 {
    expect book.add(Sketch { number, original: giraffe, rebuilt: giraffe })
  }

  expect book.sketches.size == 50 and book.sketches[0].number == 51 and not book.has(1)
}
