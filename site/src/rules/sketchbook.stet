// The player's past attempts, and the habits that show over several of them.
import json { Json, RawJson }
import ./anatomy { Figure, Place, place_count }
import ./animal { Number }
import ./lean { Lean, Verdict }
import ./score { Score }

pub const capacity = 50

// The original's lengths are saved too, so a sketch stays true if animals are ever invented anew.
pub data Sketch { key number: Number, original: Figure, rebuilt: Figure }
pub Sketch is Json

pub fn Sketch.marks(self) -> Score { score.compare(@original, @rebuilt) }
pub fn Sketch.features(self) -> List<lean.Feature> { lean.features(@original, @marks()) }

pub fn Sketch.verdict(self) -> Verdict {
  claim result == lean.verdict_on(@original, @rebuilt)

  lean.judge(@features()).verdict
}

// The newest sketch comes first. `unread_pages` counts the saved entries that were left out.
pub data Sketchbook { sketches: List<Sketch> = [], unread_pages: Size = 0 }
pub Sketchbook is Json { skip unread_pages }

// A saved sketchbook whose entries are still text, so that a bad one can't spoil the rest.
data Pages { sketches: List<RawJson> }
Pages is Json

// Returns none if what's saved isn't a list of entries at all.
pub fn read_saved(saved: Str) -> Sketchbook? {
  pages = try json.try_decode<Pages>(saved)

  // It's tried as a whole first, since Stet checks changes to a saved type only if it's read so.
  json.try_decode<Sketchbook>(saved) else salvage(pages.sketches)
}

fn read_page(page: RawJson) -> Sketch? { json.try_decode<Sketch>(page.text()) }

fn salvage(pages: [RawJson]) -> Sketchbook {
  // No page that can be read is lost, and every other is counted.
  claim every page in pages {
    if read_page(page) is some(sketch) { result.sketches.has(sketch) }
  }

  claim result.unread_pages == pages.count(page => read_page(page) is none)

  sketches = pages.filter_map(read_page)
  Sketchbook { sketches, unread_pages: pages.size - sketches.size }
}

pub fn Sketchbook.has(self, number: Number) -> Bool {
  @sketches.any(sketch => sketch.number == number)
}

// A second try at an animal isn't kept, since by then the player has seen the answer.
pub fn Sketchbook.add(edit self, sketch: Sketch) -> Bool {
  claim result == (every kept in old @sketches { kept.number != sketch.number })
  claim if not result { identical(self, old self) }

  // The latest 50 are kept. The number is written out, so that a change to `capacity` is noticed.
  claim if result {
    @sketches == [sketch] + old @sketches[..min(@sketches.size, 49)]
  }

  claim if result { @unread_pages == 0 }

  if @has(sketch.number) { return false }
  @unread_pages = 0
  @sketches.truncate(capacity - 1)
  @sketches.insert(0, sketch)
  true
}

pub type Habit = faithful | caricature | ordinary | unclear

// How many rounds had each of these as their own verdict.
pub data Tally { caricatures: Int, toned_down: Int }

// If each round leaned either way by chance, the lead's standard deviation would be the square root
// of the two counts together. A habit needs more than twice that, and the overall verdict with it.
fn habit_shown(tally: Tally, overall: Verdict) -> Habit {
  lead = tally.caricatures - tally.toned_down
  is_clear = lead * lead > 4 * (tally.caricatures + tally.toned_down)
  match overall {
    :faithful => :faithful
    :caricature if is_clear and lead > 0 => :caricature
    :ordinary if is_clear and lead < 0 => :ordinary
    else => :unclear
  }
}

spec fn rounds_judged(sketches: [Sketch], verdict: Verdict) -> Int {
  sketches.count(sketch => lean.verdict_on(sketch.original, sketch.rebuilt) == verdict)
}

spec fn clearly_leads(ahead: Int, behind: Int) -> Bool {
  ahead > behind and (ahead - behind) * (ahead - behind) > 4 * (ahead + behind)
}

// These are averages, and the size and the slips are in half steps. The lean is judged over all of
// the animals' unusual features together.
pub data Habits {
  points: F64,
  size: F64,
  slips: [F64; place_count],
  leaning: Lean,
  tally: Tally,
  habit: Habit,
}

pub fn Sketchbook.habits(self) -> Habits? {
  claim (result is none) == @sketches.is_empty()
  claim if result is some(found) {
    found.leaning == lean.judge(@sketches.flat_map(sketch => {
      lean.features(sketch.original, score.compare(sketch.original, sketch.rebuilt))
    }))
  }

  spec pushed = rounds_judged(@sketches, :caricature)
  spec pulled = rounds_judged(@sketches, :ordinary)
  claim if result is some(found) {
    found.tally.caricatures == pushed and found.tally.toned_down == pulled
  }

  claim if result is some(found) {
    (found.habit == :caricature)
        == (clearly_leads(pushed, pulled) and found.leaning.verdict == :caricature)
      and (found.habit == :ordinary)
        == (clearly_leads(pulled, pushed) and found.leaning.verdict == :ordinary)
      and (found.habit == :faithful) == (found.leaning.verdict == :faithful)
  }

  // Nobody is given a habit for a few stray rounds, or with the gauge on the other side.
  claim if result is some(found) and found.habit == :caricature {
    pushed >= pulled + 5 and found.leaning.percent >= 100
  }

  claim if result is some(found) and found.habit == :ordinary {
    pulled >= pushed + 5 and found.leaning.percent <= 100
  }

  if @sketches.is_empty() { return none }
  scores = @sketches.map(sketch => sketch.marks())
  var slips = [0.0; place_count]
  for at, place in Place.all { slips[at] = average(scores, marks => marks.slip(place)) }
  leaning = lean.judge(@sketches.flat_map(sketch => sketch.features()))
  tally = Tally {
    caricatures: @sketches.count(sketch => sketch.verdict() == :caricature),
    toned_down: @sketches.count(sketch => sketch.verdict() == :ordinary),
  }

  Habits {
    points: average(scores, marks => marks.points()),
    size: average(scores, marks => marks.size),
    slips,
    leaning,
    tally,
    habit: habit_shown(tally, leaning.verdict),
  }
}

fn average(scores: [Score], of: fn(Score) -> Int) -> F64 { F64(scores.sum(of)) / F64(scores.size) }
