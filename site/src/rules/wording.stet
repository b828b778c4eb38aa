// Puts a score into words.
import ./anatomy { Figure, Place, Step, growth }
import ./bone_habit { Moves }
import ./drill { Drill }
import ./habit { Habit }
import ./lean { Feature, Lean, Verdict }
import ./overall_habit { Tally }
import ./score { Score }

// How many percent longer something is for this many half steps. It's negative if it's shorter.
pub fn percent(half_steps: F64) -> Int {
  (100.0 * (growth(half_steps / 2.0) - 1.0)).round().to_int_clamped()
}

pub fn size(half_steps: F64) -> Text {
  change = percent(half_steps)
  if change == 0 {
    "Just right"
  } else if change > 0 {
    "{change}% too large"
  } else {
    "{-change}% too small"
  }
}

pub fn slip(half_steps: F64) -> Text {
  change = percent(half_steps)
  if change == 0 {
    "In proportion"
  } else if change > 0 {
    "{change}% too long"
  } else {
    "{-change}% too short"
  }
}

// What's unusual about a bone of the original, if anything is.
pub fn oddity(step: Step) -> Text? {
  if not lean.is_unusual(step) { return none }
  if step > 0 { "unusually long" } else { "unusually short" }
}

pub fn headline(marks: Score, leaning: Lean) -> Text {
  match leaning.verdict {
    :caricature => "You made a caricature of it."
    :toned_down => "You made it more ordinary."
    :mixed => "You played one oddity up and another down."
    :faithful if marks.points() < 100 => "You caught its character."
    :faithful if marks.size != 0 => "The very same animal, at another size."
    :faithful => "Bone for bone, that's the animal."
  }
}

pub table verdict(judged: Verdict) -> Str {
  :caricature => "Caricature"
  :toned_down => "Toned down"
  :mixed      => "Both ways"
  :faithful   => "Faithful"
}

pub table habit(shown: Habit) -> Str {
  :caricature => "Caricature"
  :toned_down => "Toned down"
  :unclear    => "No clear habit"
  :faithful   => "Faithful"
}

pub fn counts(tally: Tally) -> Text {
  "{tally.caricatures.with_noun("caricature", "caricatures")}, {tally.toned_down} toned down"
}

pub fn moves(counted: Moves) -> Text {
  "{counted.exaggerated} exaggerated, {counted.toned_down} toned down"
}

pub fn drill_round(place: Place, round: Int) -> Text {
  "{place.label} drill, {round} of {drill.round_count}"
}

pub fn miss(finished: Drill) -> Text { "{percent(finished.miss())}% off" }

pub fn progress(finished: Drill, earlier: Drill) -> Text {
  (now, before) = (percent(finished.miss()), percent(earlier.miss()))
  if now < before {
    "Closer than last time ({before}%)"
  } else if now > before {
    "Further off than last time ({before}%)"
  } else {
    "Same as last time"
  }
}

pub fn oddness(leaning: Lean) -> Text {
  match leaning.verdict {
    :caricature => "Its odd features came out {leaning.percent - 100}% odder."
    :toned_down => "Its odd features kept {leaning.percent}% of their oddness."
    :mixed => "Your exaggerations and understatements cancel out."
    :faithful => "Its odd features are just as odd as they were."
  }
}

// A sentence on what became of each of the original's unusual bones.
pub fn remarks(original: Figure, marks: Score) -> List<Text> {
  lean.features(original, marks).map(feature => remark(feature, marks.size))
}

// A slip has the size taken out, so in a puppet of another size it isn't what the lengths show.
fn remark(feature: Feature, size_error: Int) -> Text {
  (was, further, opposite) = if feature.step > 0 {
    ("long", "longer", "short")
  } else {
    ("short", "shorter", "long")
  }

  you = if size_error == 0 { "you" } else { "for your puppet's size you" }
  "Its {feature.place.label.lower_ascii()} was {was}, " + match feature.treatment() {
    :kept => "and {you} kept it so."
    :exaggerated => "and {you} made it {further} still."
    :toned_down => "and {you} made it more ordinary."
    :reversed => "but {you} made it {opposite}."
  }
}
