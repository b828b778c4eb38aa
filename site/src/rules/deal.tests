const giraffe = Deal {
  builds: [:short, :long, :ordinary, :ordinary, :long, :ordinary, :ordinary, :ordinary],
  picks: Picks([1, -1, 0, 1, -1, 0, 0, -1]),
}

test "the animal's lengths come from its builds and its picks" {
  expect giraffe.original() == [-3, 3, 0, 1, 3, 0, 0, -1]
}

test "the heap has a ladder for each place, and ladders of one shape may overlap" {
  heap = giraffe.heap()
  expect heap.filter(bone => bone.shape == :skull).map(bone => bone.step) == [-6, -5, -4, -3, -2]
  expect heap.filter(bone => bone.shape == :upper_leg).map(bone => bone.step).sorted()
    == [-2, -1, 0, 1, 2, 2, 3, 4, 5, 6]
}

expect longest_original(giraffe.heap(), none) == [-3, 5, 1, 1, 5, 1, 1, 1]
expect shortest_original(giraffe.heap(), none) == [-5, 3, -1, -1, 3, -1, -1, -1]

fn drilling(place: Place) -> Heap { Deal { ..giraffe, drilled: place }.heap() }

expect longest_original(drilling(:skull), Place.skull) == [5, 5, 1, 1, 5, 1, 1, 1]
expect shortest_original(drilling(:neck), Place.neck) == [-5, -5, -1, -1, 3, -1, -1, -1]

test "a drill's heap has thirteen lengths of its bone, in place of five" {
  necks = drilling(:neck).filter(bone => bone.shape == :neck)
  expect necks.map(bone => bone.length().to_fixed(0)).join(" ")
    == "32 37 42 49 56 64 74 85 98 113 129 149 171"
  expect drilling(:neck).filter(bone => bone.shape != :neck)
    == giraffe.heap().filter(bone => bone.shape != :neck)
  expect drilling(:thigh).count(bone => bone.shape == :upper_leg) == 18
  expect Place.all.all(place => drilling(place).size == 48)
}
