import ./anatomy { Place }
import ./lean

test "a number always gives the same animal, which links rely on" {
  expect invent(7).name == "Moorland Plodinger"
  expect invent(7).deal.original() == [0, -4, -1, 0, -1, -1, 3, 4]
}

test "every animal has three unusual bones, among them a long one and a short one" (
  number: Number,
) {
  unusual = invent(number).deal.original().filter(step => lean.is_unusual(step))
  expect unusual.size == 3 and unusual.any(step => step > 0) and unusual.any(step => step < 0)
}

// This plays as a cheat would, by sorting the bones of a shape and always taking the same rank.
test "no rank in the heap is right much more than a third of the time" {
  place = each(Place.all)
  animals = 600
  var wins = [0; 10]
  for number in 1..=animals {
    dealt = invent(number).deal
    steps = dealt.heap().filter(bone => bone.shape == place.shape).map(bone => bone.step).sorted()
    for rank, step in steps {
      if step == dealt.original()[Int(place)] { wins[rank] += 1 }
    }
  }

  expect wins.all(count => count < animals * 2 / 5)
}
