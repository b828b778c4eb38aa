const giraffe = Deal {
  builds: [:short, :long, :ordinary, :ordinary, :long, :ordinary, :ordinary, :ordinary],
  picks: Picks([1, -1, 0, 1, -1, 0, 0, -1]),
}

test "the animal's lengths come from its builds and its picks" {
  expect giraffe.original() == [-3, 3, 0, 1, 3, 0, 0, -1]
}

test "the heap has a ladder for each place, and ladders of one shape may overlap" {
  heap = giraffe.heap()
  expect heap.filter(bone => bone.shape == :skull).map(bone => bone.step) == [-6, -5, -4, -3, -2]
  expect heap.filter(bone => bone.shape == :upper_leg).map(bone => bone.step).sorted()
    == [-2, -1, 0, 1, 2, 2, 3, 4, 5, 6]
}

expect longest_original(giraffe.heap()) == [-3, 5, 1, 1, 5, 1, 1, 1]
