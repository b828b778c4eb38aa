// What the player's memory does to animals in general, over all of the sketchbook's rounds.
import ./anatomy { Place, place_count }
import ./habit { Habit, clear_leader }
import ./lean { Lean, Verdict }
import ./score { Score }
import ./sketch { Sketch }

// How many rounds had each of these as their own verdict.
pub data Tally { caricatures: Int, toned_down: Int }

// A habit needs a lead of over two standard deviations, and the overall verdict with it.
fn habit_shown(tally: Tally, overall: Verdict) -> Habit {
  leader = clear_leader(tally.caricatures, tally.toned_down, 4)
  match overall {
    :faithful => :faithful
    :caricature if leader == Habit.caricature => :caricature
    :toned_down if leader == Habit.toned_down => :toned_down
    else => :unclear
  }
}

spec fn rounds_judged(sketches: [Sketch], verdict: Verdict) -> Int {
  sketches.count(sketch => lean.verdict_on(sketch.original, sketch.rebuilt) == verdict)
}

spec fn clearly_leads(ahead: Int, behind: Int) -> Bool {
  ahead > behind and (ahead - behind) * (ahead - behind) > 4 * (ahead + behind)
}

// These are averages, and the size and the slips are in half steps. The lean is judged over all of
// the animals' unusual features together.
pub data Habits {
  points: F64,
  size: F64,
  slips: [F64; place_count],
  leaning: Lean,
  tally: Tally,
  habit: Habit,
}

pub fn habits_in(sketches: [Sketch]) -> Habits? {
  claim (result is none) == sketches.is_empty()
  claim if result is some(found) {
    found.leaning == lean.judge(sketches.flat_map(sketch => {
      lean.features(sketch.original, score.compare(sketch.original, sketch.rebuilt))
    }))
  }

  spec pushed = rounds_judged(sketches, :caricature)
  spec pulled = rounds_judged(sketches, :toned_down)
  claim if result is some(found) {
    found.tally.caricatures == pushed and found.tally.toned_down == pulled
  }

  claim if result is some(found) {
    (found.habit == :caricature)
        == (clearly_leads(pushed, pulled) and found.leaning.verdict == :caricature)
      and (found.habit == :toned_down)
        == (clearly_leads(pulled, pushed) and found.leaning.verdict == :toned_down)
      and (found.habit == :faithful) == (found.leaning.verdict == :faithful)
  }

  // Nobody is given a habit for a few stray rounds, or with the gauge on the other side.
  claim if result is some(found) and found.habit == :caricature {
    pushed >= pulled + 5 and found.leaning.percent >= 100
  }

  claim if result is some(found) and found.habit == :toned_down {
    pulled >= pushed + 5 and found.leaning.percent <= 100
  }

  if sketches.is_empty() { return none }
  scores = sketches.map(sketch => sketch.marks())
  var slips = [0.0; place_count]
  for at, place in Place.all { slips[at] = average(scores, marks => marks.slip(place)) }
  leaning = lean.judge(sketches.flat_map(sketch => sketch.features()))
  tally = Tally {
    caricatures: sketches.count(sketch => sketch.verdict() == :caricature),
    toned_down: sketches.count(sketch => sketch.verdict() == :toned_down),
  }

  Habits {
    points: average(scores, marks => marks.points()),
    size: average(scores, marks => marks.size),
    slips,
    leaning,
    tally,
    habit: habit_shown(tally, leaning.verdict),
  }
}

fn average(scores: [Score], of: fn(Score) -> Int) -> F64 { F64(scores.sum(of)) / F64(scores.size) }
