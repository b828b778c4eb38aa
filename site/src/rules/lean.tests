// It has a small skull, a long neck and a long upper arm, which are 10 steps of oddness in all.
const giraffe: Figure = [-3, 4, 0, 1, 3, 0, 0, -1]

fn features_of(rebuilt: Figure) -> List<Feature> {
  features(giraffe, score.compare(giraffe, rebuilt))
}

fn treatments(rebuilt: Figure) -> List<Treatment> {
  features_of(rebuilt).map(feature => feature.treatment())
}

test "a smaller skull and a longer neck are both caricature" {
  rebuilt: Figure = [-4, 6, 0, 1, 3, 0, 0, -1]
  expect treatments(rebuilt) == [:exaggerated, :exaggerated, :kept]
  expect judge(features_of(rebuilt)) == Lean { verdict: :caricature, percent: 130 }
}

test "a larger skull and a shorter neck both make it ordinary" {
  rebuilt: Figure = [-2, 3, 0, 1, 3, 0, 0, -1]
  expect treatments(rebuilt) == [:toned_down, :toned_down, :kept]
  expect judge(features_of(rebuilt)) == Lean { verdict: :toned_down, percent: 80 }
}

test "a larger copy is no caricature, and nor is a slip in an ordinary bone" {
  expect judge(features_of([-2, 5, 1, 2, 4, 1, 1, 0])) == Lean { verdict: :faithful, percent: 100 }
  expect judge(features_of([-3, 4, 2, 1, 3, 0, 0, -1])).verdict == :faithful
}

test "pushes that cancel out aren't called faithful" {
  expect judge(features_of([-3, 5, 0, 1, 2, 0, 0, -1])) == Lean { verdict: :mixed, percent: 100 }
}

test "a long bone that's made unusually short is reversed, and counts as wholly lost" {
  rebuilt: Figure = [-3, 4, 0, 1, -3, 0, 0, -1]
  expect treatments(rebuilt) == [:kept, :kept, :reversed]
  expect treatments([-3, 4, 0, 1, -2, 0, 0, -1]) == [:kept, :kept, :toned_down]
  expect judge(features_of(rebuilt)) == Lean { verdict: :toned_down, percent: 70 }
}

// This is animal 300. Its tail gains 3 steps and its forearm 1. Its thigh is pulled back by 5, but
// had only 3 to lose, so 10 steps of oddness become 11.
test "a pull counts only as far as ordinary, so smaller pushes can outweigh it" {
  original: Figure = [1, 0, 1, 3, -1, 4, -3, -1]
  moved = features(original, score.compare(original, [1, 0, 1, 6, -3, 5, 2, -1]))
  expect moved.map(feature => feature.slip) == [6, 2, 10]
  expect judge(moved) == Lean { verdict: :caricature, percent: 110 }
}

test "one large move outweighs two small ones the other way" {
  expect judge(features_of([-2, 3, 0, 1, 6, 0, 0, -1]))
    == Lean { verdict: :caricature, percent: 110 }
  expect judge(features_of([-4, 1, 0, 1, 4, 0, 0, -1]))
    == Lean { verdict: :toned_down, percent: 90 }
}

test "a percentage that falls halfway goes up" {
  expect judge([Feature { place: :neck, step: 4, slip: 1 }]).percent == 113
  expect judge([Feature { place: :neck, step: 4, slip: -1 }]).percent == 88
}

expect judge([]) == Lean { verdict: :faithful, percent: 100 }
