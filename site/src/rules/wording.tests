test "a change is given as a share of the true length" {
  expect [1.0, 2.0, 4.0, 0.0, -1.0, -2.0, -4.0].map(percent) == [7, 15, 32, 0, -7, -13, -24]
  expect size(-2.0) == "13% too small"
}

test "a remark names what happened to the feature" {
  expect remark(Feature { place: :upper_arm, step: 4, slip: -14 })
    == "Its upper arm was long, but you made it short."
  expect remark(Feature { place: :tail, step: -3, slip: 1 })
    == "Its tail was short, and you made it more ordinary."
}

test "only a perfect puppet is called the same animal" {
  faithful = Lean { verdict: :faithful, percent: 100 }
  expect headline(Score { size: 0, slips: [2, 0, 0, 0, 0, 0, 0, 0] }, faithful)
    == "You caught its character."
}
