import ./deal { Deal }
import ./picks { Picks }

// Every ladder runs from step -2 to step 2. So bones 20 to 24 are upper leg bones, and bones 30 to
// 34 are their equals.
const plain = Deal([:ordinary; place_count], Picks([0; place_count]))

fn chart_with(hung: [(BoneId, Place)]) -> Chart {
  var chart = Chart(plain.heap())
  for (id, place) in hung { _ = chart.hang(id, place) }
  chart
}

test "a skull can't be hung as a tail" {
  var chart = chart_with([])
  expect not chart.hang(0, :tail) and chart.empty_count() == 8
}

test "a second bone sends the first back to the heap" {
  chart = chart_with([(5, :neck), (6, :neck)])
  expect chart.place_of(5) is none and chart.place_of(6) == Place.neck
}

test "a bone that's moved to another leg leaves its place, or trades with what's there" {
  moved = chart_with([(20, :upper_arm), (20, :thigh)])
  expect moved.id_at(:upper_arm) is none and moved.id_at(:thigh) == 20

  traded = chart_with([(20, :upper_arm), (34, :thigh), (20, :thigh)])
  expect traded.id_at(:upper_arm) == 34 and traded.id_at(:thigh) == 20
}

test "the next length is found among the free bones, and there's none past the end" {
  chart = chart_with([(22, :upper_arm), (23, :thigh), (9, :neck)])
  expect chart.next_bone(:upper_arm, :longer) == 33
  expect chart.next_bone(:upper_arm, :shorter) == 21
  expect chart.next_bone(:neck, :longer) is none
  expect chart.next_bone(:tail, :longer) is none
}

test "a leg bone goes to the current place, then to an empty one, then to the front leg" {
  expect chart_with([]).place_for(20, :thigh) == :thigh
  expect chart_with([(21, :upper_arm)]).place_for(20, :neck) == :thigh
  expect chart_with([(21, :upper_arm), (22, :thigh)]).place_for(20, :neck) == :upper_arm
}

test "the search for an empty place goes round to the start" {
  chart = chart_with([(0, :skull), (39, :shin)])
  expect chart.next_empty(:spine) == Place.tail
  expect chart.next_empty(:thigh) == Place.neck
}

test "the original can always be put back together" (dealt: Deal) {
  var chart = Chart(dealt.heap())
  for place in Place.all {
    expect chart.figure() is none
    expect chart.hang(dealt.true_bone(place), place)
  }

  expect chart.figure() == dealt.original()
}
