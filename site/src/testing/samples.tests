// Deals, rounds and drills that are made up without playing them.
import ../rules/anatomy { Figure, Place }
import ../rules/animal { Number }
import ../rules/deal { Build, Deal }
import ../rules/drill { Drill }
import ../rules/look { Look }
import ../rules/picks { Pick, Picks }
import ../rules/sketch { Sketch }

pub fn exact_copy(number: Number) -> Sketch {
  original = animal.invent(number).deal.original()
  Sketch { number, original, rebuilt: original }
}

// The deal that has this original, none of whose steps may be 2 or 6 from ordinary.
fn deal_of(original: Figure, drilled: Place?) -> Deal {
  var builds = [Build.ordinary; 8], rungs: [Pick; 8] = [0; 8]
  for at, step in original {
    builds[at] =
      Build.all.min_by(build => (step - build.middle).abs()) else panic("there are three")
    rungs[at] = step - builds[at].middle
  }

  var dealt = Deal(builds, Picks(rungs))
  dealt.drilled = drilled
  dealt
}

// A drill's deal, with the other bones of this animal. That may leave it more long bones than a
// real drill has, which only makes it harder to stage.
pub fn drill_deal(number: Number, place: Place, step: Int) -> Deal {
  var original = animal.invent(number).deal.original()
  original[Int(place)] = step
  deal_of(original, place)
}

// A drill whose bone was three steps long each time, and was made this many steps longer still.
pub fn drill_with(place: Place, look: Look, errors: [Int; 6]) -> Drill {
  rounds = List.filled_by(6, at => {
    original = drill_deal(101 + at, place, 3).original()
    var rebuilt = original
    rebuilt[Int(place)] += errors[at]
    Sketch { number: 101 + at, original, rebuilt }
  })

  Drill { place, look, rounds }
}
