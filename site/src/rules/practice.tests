import ./anatomy { Bone }

fn sketch_of(beast: Animal) -> Sketch {
  Sketch { number: beast.number, original: beast.deal.original(), rebuilt: beast.deal.original() }
}

fn suits_a_neck_drill(number: Number, book: Sketchbook) -> Bool {
  Practice { place: :neck }.may_bring(number, animal.invent(number).deal.original(), book)
}

test "a neck drill may bring animal 13 unless it's in the sketchbook, and never 2 or 7" {
  expect suits_a_neck_drill(13, Sketchbook {})
  expect not suits_a_neck_drill(13, Sketchbook { sketches: [sketch_of(animal.invent(13))] })
  expect not suits_a_neck_drill(2, Sketchbook {}) and not suits_a_neck_drill(7, Sketchbook {})
}

test "a drill's animal has its bone unusual, with one other long and one short" (
  place: Place,
  seed: Int,
) {
  var rng = random.new(seed)
  beast = Practice { place }.draw(Sketchbook {}, edit rng)
  var others = beast.deal.original()
  expect others == animal.invent(beast.number).deal.original() and others[Int(place)].abs() >= 3
  others[Int(place)] = 0
  expect others.count(step => step >= 3) == 1 and others.count(step => step <= -3) == 1
  expect beast.deal.heap().size == 48
}

test "the luck that brought an animal doesn't bring it again, once it's been seen" (seed: Int) {
  fresh = Practice { place: :tail }
  var rng = random.new(seed)
  first = sketch_of(fresh.draw(Sketchbook {}, edit rng))
  rng = random.new(seed)
  expect fresh.draw(Sketchbook { sketches: [first] }, edit rng).number != first.number
  rng = random.new(seed)
  expect Practice { ..fresh, done: [first] }.draw(Sketchbook {}, edit rng).number != first.number
}

fn neck_drills(count: Int) -> List<List<Step>> {
  var rng = random.new(1), drills = List<List<Step>>()
  for _ in 0..count {
    var practice = Practice { place: :neck }
    for _ in 0..6 {
      practice.done.push(sketch_of(practice.draw(Sketchbook {}, edit rng)))
    }

    drills.push(practice.done.map(sketch => sketch.original[1]))
  }

  drills
}

// The standard deviation of each count is about 9.
test "over 600 rounds, each of the six unusual necks comes about 100 times" {
  necks = neck_drills(100)
    .flat_map(steps => steps.map(step => Bone { shape: :neck, step }.length().to_fixed(0)))
  for length in ["37", "42", "49", "113", "129", "149"] {
    expect 73 <= necks.count(neck => neck == length) <= 127
  }
}

// If a drill dealt each length once, or took turns at long and short, its later rounds could be
// answered without watching. The standard deviation of each count is about 9 here too.
test "one round's length says nothing of the next one's" {
  drills = neck_drills(576)
  for before in drilled_steps {
    for after in drilled_steps {
      pairs = drills.sum(steps => {
        List.filled_by(5, at => at).count(at => steps[at] == before and steps[at + 1] == after)
      })

      expect 50 <= pairs <= 110
    }
  }
}
