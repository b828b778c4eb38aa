test "a change is given as a share of the true length" {
  expect [1.0, 2.0, 4.0, 0.0, -1.0, -2.0, -4.0].map(percent) == [7, 15, 32, 0, -7, -13, -24]
  expect size(-2.0) == "13% too small"
}

test "a remark names what happened to the feature" {
  expect remark(Feature { place: :upper_arm, step: 4, slip: -14 }, 0)
    == "Its upper arm was long, but you made it short."
  expect remark(Feature { place: :tail, step: -3, slip: 1 }, 0)
    == "Its tail was short, and you made it more ordinary."
}

test "only a perfect puppet is called the same animal" {
  faithful = Lean { verdict: :faithful, percent: 100 }
  expect headline(Score { size: 0, slips: [2, 0, 0, 0, 0, 0, 0, 0] }, faithful)
    == "You caught its character."
}

test "a remark that doesn't mention size is true of the two lengths in the table" (
  original: Figure,
  rebuilt: Figure,
) {
  said = remarks(original, score.compare(original, rebuilt))
  unusual = List.filled_by(8, at => at).filter(at => original[at].abs() >= 3)
  expect said.size == unusual.size
  for line, at in unusual {
    (sentence, was, now) = (said[line], original[at], rebuilt[at])
    if sentence.contains("for your puppet's size") { continue }
    expect sentence.ends_with("kept it so.") == (now == was)
    expect sentence.ends_with("longer still.") == (now > was > 0)
    expect sentence.ends_with("shorter still.") == (now < was < 0)
    expect sentence.ends_with("made it long.") == (was < 0 and now >= 3)
    expect sentence.ends_with("made it short.") == (was > 0 and now <= -3)
  }
}
