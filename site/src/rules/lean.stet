// Judges what the player did with the animal's unusual features: whether they made a caricature of
// them, or made them ordinary. It goes by the slips, so a puppet that's merely large isn't taken
// for a caricature.
import ./anatomy { Figure, Place, Step, place_count }
import ./deal { Deal }
import ./score { Score }

// A bone is unusual if it's at least this many steps from the ordinary length.
const unusual_threshold = 3

pub fn is_long(step: Step) -> Bool { step >= unusual_threshold }
pub fn is_short(step: Step) -> Bool { step <= -unusual_threshold }
pub fn is_unusual(step: Step) -> Bool { is_long(step) or is_short(step) }

// The bones that count are just those that the animal was given as long or short.
pub proof fn unusual_bones_are_the_dealt_ones(dealt: Deal, place: Place) {
  claim is_unusual(dealt.original()[Int(place)]) == (dealt.build(place) != :ordinary)
  claim if dealt.build(place) == :long { 3 <= dealt.original()[Int(place)] <= 5 }
  claim if dealt.build(place) == :short { -5 <= dealt.original()[Int(place)] <= -3 }
}

pub type Treatment = kept | exaggerated | toned_down | reversed

// An unusual bone's step in the original, and the player's slip there, in half steps.
pub data Feature { place: Place, step: Step, slip: Int } where is_unusual(step)

// The claims go by where a bone was and where it ended up, in half steps from ordinary and with the
// size taken out. The code goes by pushes, and shares nothing with these, so that one mistake can't
// be in both.
spec fn began_at(feature: Feature) -> Int { 2 * feature.step }
spec fn ended_at(feature: Feature) -> Int { 2 * feature.step + feature.slip }

// Whether a long bone is still longer than ordinary, or a short one still shorter.
spec fn is_on_same_side(feature: Feature) -> Bool {
  began_at(feature) > 0 and ended_at(feature) > 0 or began_at(feature) < 0 and ended_at(feature) < 0
}

spec fn oddness_before(feature: Feature) -> Int { began_at(feature).abs() }

// A bone that was pulled to ordinary or past it has none of its oddness left.
spec fn oddness_after(feature: Feature) -> Int {
  if is_on_same_side(feature) { ended_at(feature).abs() } else { 0 }
}

spec fn is_odder(feature: Feature) -> Bool { oddness_after(feature) > oddness_before(feature) }
spec fn is_plainer(feature: Feature) -> Bool { oddness_after(feature) < oddness_before(feature) }

pub fn features(original: Figure, marks: Score) -> List<Feature> {
  claim result.map(feature => feature.place)
    == Place.all.filter(place => is_unusual(original[Int(place)]))
  claim every feature in result {
    feature.step == original[Int(feature.place)] and feature.slip == marks.slips[Int(feature.place)]
  }

  Place.all
    .filter(place => is_unusual(original[Int(place)]))
    .map(place => Feature { place, step: original[Int(place)], slip: marks.slip(place) })
}

// How far the original was from ordinary, in half steps.
fn Feature.oddness(self) -> Int { 2 * @step.abs() }

// How much further from ordinary the player pushed it, which is negative if they pulled it back.
fn Feature.push(self) -> Int {
  if @step > 0 { @slip } else { -@slip }
}

pub fn Feature.treatment(self) -> Treatment {
  claim (result == :kept) == (@slip == 0)
  claim (result == :exaggerated) == (@step > 0 and @slip > 0 or @step < 0 and @slip < 0)
  claim (result is :toned_down | :reversed) == is_plainer(self)

  // It's reversed if it has ended up unusual the other way, which is three steps past ordinary.
  claim (result == :reversed) == (not is_on_same_side(self) and ended_at(self).abs() >= 6)

  // Whatever is called toned down has really ended up nearer to ordinary.
  claim if result == :toned_down { (2 * @step + @slip).abs() < (2 * @step).abs() }

  if @push() == 0 { return :kept }
  if @push() > 0 { return :exaggerated }
  if @oddness() + @push() <= -2 * unusual_threshold { :reversed } else { :toned_down }
}

pub type Verdict = faithful | caricature | toned_down | mixed

// `percent` is how much of the animal's oddness is in the player's puppet. So 100 is true to life,
// and 0 is an ordinary animal.
pub data Lean { verdict: Verdict, percent: Int }

pub fn judge(all: [Feature]) -> Lean {
  spec had = all.sum(oddness_before)
  spec left = all.sum(oddness_after)
  claim (result.verdict == :faithful) == all.all(feature => feature.slip == 0)
  claim (result.verdict == :caricature) == (left > had)
  claim (result.verdict == :toned_down) == (left < had)

  // The percentage is the nearest whole one, and a half goes up.
  claim if all.is_empty() {
    result.percent == 100
  } else {
    (2 * result.percent - 1) * had <= 200 * left < (2 * result.percent + 1) * had
  }

  // Nobody is told that they lean a way in which they moved nothing.
  claim if result.verdict == :caricature { all.any(is_odder) }
  claim if result.verdict == :toned_down { all.any(is_plainer) }
  claim if result.verdict == :mixed { all.any(is_odder) and all.any(is_plainer) }

  // And someone who moved features only one way is told so.
  claim if result.verdict != :faithful and not all.any(is_plainer) { result.verdict == :caricature }

  claim if result.verdict != :faithful and not all.any(is_odder) { result.verdict == :toned_down }

  // A feature can't become more ordinary than ordinary, so a pull counts only that far.
  remaining = all.sum(feature => max(0, feature.oddness() + feature.push()))
  oddness = all.sum(feature => feature.oddness())
  if all.all(feature => feature.slip == 0) { return Lean { verdict: :faithful, percent: 100 } }
  if remaining == oddness { return Lean { verdict: :mixed, percent: 100 } }

  percent = (200 * remaining + oddness) / (2 * oddness)
  Lean { verdict: if remaining > oddness { :caricature } else { :toned_down }, percent }
}

// These two follow a round from its lengths to its verdict, so they also cover how the score and
// the features feed the judge.
pub spec fn verdict_on(original: Figure, rebuilt: Figure) -> Verdict {
  judge(features(original, score.compare(original, rebuilt))).verdict
}

// Nobody is told that they lean either way for a copy that's merely larger or smaller.
pub proof fn a_copy_is_faithful(original: Figure, rebuilt: Figure, steps: Int) {
  require every at in 0..place_count { rebuilt[at] == original[at] + steps }
  claim verdict_on(original, rebuilt) == :faithful
}

// Someone who got the size right is called a caricaturist only if they made a long bone longer or a
// short one shorter, and is said to have toned it down only if they did the opposite.
pub proof fn a_lean_shows_in_the_lengths(original: Figure, rebuilt: Figure) {
  require score.compare(original, rebuilt).size == 0
  claim if verdict_on(original, rebuilt) == :caricature {
    any at in 0..place_count {
      rebuilt[at] > original[at] >= 3 or rebuilt[at] < original[at] <= -3
    }
  }

  claim if verdict_on(original, rebuilt) == :toned_down {
    any at in 0..place_count {
      original[at] >= 3 and rebuilt[at] < original[at]
        or original[at] <= -3 and rebuilt[at] > original[at]
    }
  }
}
