import ./anatomy { Place }
import ./lean

test "a number always gives the same animal, which links rely on" {
  expect invent(7).name == "Moorland Plodinger"
  expect invent(7).deal.original() == [0, -4, -1, 0, -1, -1, 3, 4]
}

test "every animal has three unusual bones, among them a long one and a short one" (
  number: Number,
) {
  unusual = invent(number).deal.original().filter(step => lean.is_unusual(step))
  expect unusual.size == 3 and unusual.any(step => step > 0) and unusual.any(step => step < 0)
}

// This plays as a cheat would, by sorting the bones of a shape and always taking the same rank.
test "no rank in the heap is right much more than a third of the time" {
  place = each(Place.all)
  animals = 600
  var wins = [0; 10]
  for number in 1..=animals {
    dealt = invent(number).deal
    steps = dealt.heap().filter(bone => bone.shape == place.shape).map(bone => bone.step).sorted()
    for rank, step in steps {
      if step == dealt.original()[Int(place)] { wins[rank] += 1 }
    }
  }

  expect wins.all(count => count < animals * 2 / 5)
}

// A long bone that was mostly its ladder's longest would be given away by the heap.
test "a short, an ordinary and a long bone each have their three lengths about equally often" {
  var counts = [[0; 3]; 3]
  for number in 1..=2000 {
    dealt = invent(number).deal
    for at, step in dealt.original() {
      build = try Build.all.first_where(build => (step - build.middle).abs() <= 1)
      counts[Int(build)][dealt.picks.at(at) + 1] += 1
    }
  }

  for row in counts {
    expect row.all(count => 30 * row.sum() < 100 * count < 37 * row.sum())
  }
}

// If the picks went together, the middle bones would be a copy at another size, and get full marks.
test "one place's true length says nothing of another's" {
  deals = List.filled_by(2000, at => invent(at + 1).deal)
  for later in 0..place_count {
    for earlier in 0..later {
      expect 580 < deals.count(dealt => dealt.picks.at(earlier) == dealt.picks.at(later)) < 750
    }
  }
}
