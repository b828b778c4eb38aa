const giraffe: Figure = [-3, 4, 0, 1, 3, 0, 0, -1]

test "a larger copy has perfect proportions" {
  score = compare(giraffe, [-2, 5, 1, 2, 4, 1, 1, 0])
  expect score == Score { size: 2, slips: [0; 8] } and score.points() == 100
}

test "one wrong bone is a slip, and leaves the size alone" {
  score = compare(giraffe, [-3, 6, 0, 1, 3, 0, 0, -1])
  expect score == Score { size: 0, slips: [0, 4, 0, 0, 0, 0, 0, 0] } and score.points() == 88
}

test "a right bone is too long for a puppet that's otherwise small" {
  score = compare(giraffe, [-4, 4, -1, 0, 2, -1, -1, -2])
  expect score == Score { size: -2, slips: [0, 2, 0, 0, 0, 0, 0, 0] }
}

test "when the bones are split evenly, the size lies between them" {
  score = compare(giraffe, [-2, 5, 1, 2, 3, 0, 0, -1])
  expect score == Score { size: 1, slips: [1, 1, 1, 1, -1, -1, -1, -1] } and score.points() == 76
}

test "the mark stops at nothing" {
  expect compare(giraffe, [6, -6, 6, -6, -6, 6, -6, 6]).points() == 0
}

test "no other size would leave smaller slips" (original: Figure, rebuilt: Figure) {
  slipped = compare(original, rebuilt).slips.sum(slip => slip.abs())
  for size in -24..=24 {
    left = Place.all.sum(place => (2 * (rebuilt[Int(place)] - original[Int(place)]) - size).abs())
    expect slipped <= left
  }
}
