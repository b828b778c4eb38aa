// The player's past attempts, and the habits that show over several of them.
import json { Json, RawJson }
import ./anatomy { Figure, Place, place_count }
import ./animal { Number }
import ./drill { Drill }
import ./lean { Lean, Verdict }
import ./score { Score }

pub const capacity = 50
pub const drills_per_bone = 5

// The original's lengths are saved too, so a sketch stays true if animals are ever invented anew.
pub data Sketch { key number: Number, original: Figure, rebuilt: Figure }
pub Sketch is Json

pub fn Sketch.marks(self) -> Score { score.compare(@original, @rebuilt) }
pub fn Sketch.features(self) -> List<lean.Feature> { lean.features(@original, @marks()) }

pub fn Sketch.verdict(self) -> Verdict {
  claim result == lean.verdict_on(@original, @rebuilt)

  lean.judge(@features()).verdict
}

// The newest sketch comes first, and each bone's newest drill last. `unread_pages` counts the saved
// entries that were left out.
pub data Sketchbook {
  sketches: List<Sketch> = [],
  drills: List<Drill> = [],
  unread_pages: Size = 0,
}

pub Sketchbook is Json { skip unread_pages }

// A saved sketchbook whose lists are still text, so that one bad part can't spoil the rest.
data Parts { sketches: RawJson?, drills: RawJson? }
Parts is Json

// Returns none if what's saved isn't a list of entries at all.
pub fn read_saved(saved: Str) -> Sketchbook? {
  parts = try json.try_decode<Parts>(saved)
  sketch_pages = pages_in(parts.sketches)

  // A sketchbook from before there were drills has no list of them.
  drill_pages = if parts.drills is none { some(List<RawJson>()) } else { pages_in(parts.drills) }
  if sketch_pages is none and (drill_pages?.size else 0) == 0 { return none }

  // It's tried as a whole first, since Stet checks changes to a saved type only if it's read so.
  var book =
    json.try_decode<Sketchbook>(saved) else salvage(sketch_pages else [], drill_pages else [])

  // Nobody can tell how many pages a list had if it's no longer a list, so it counts as one.
  if sketch_pages is none or drill_pages is none { book.unread_pages += 1 }
  book
}

fn pages_in(list: RawJson?) -> List<RawJson>? { json.try_decode<List<RawJson>>((try list).text()) }
fn read_page(page: RawJson) -> Sketch? { json.try_decode<Sketch>(page.text()) }
fn read_drill(page: RawJson) -> Drill? { json.try_decode<Drill>(page.text()) }

fn salvage(pages: [RawJson], drill_pages: [RawJson]) -> Sketchbook {
  // No page that can be read is lost, and every other is counted.
  claim every page in pages {
    if read_page(page) is some(sketch) { result.sketches.has(sketch) }
  }

  claim every page in drill_pages {
    if read_drill(page) is some(drilled) { result.drills.has(drilled) }
  }

  claim result.unread_pages
    == pages.count(page => read_page(page) is none)
      + drill_pages.count(page => read_drill(page) is none)

  (sketches, drills) = (pages.filter_map(read_page), drill_pages.filter_map(read_drill))
  unread_pages = pages.size - sketches.size + drill_pages.size - drills.size
  Sketchbook { sketches, drills, unread_pages }
}

pub fn Sketchbook.has(self, number: Number) -> Bool {
  @sketches.any(sketch => sketch.number == number)
}

// A second try at an animal isn't kept, since by then the player has seen the answer.
pub fn Sketchbook.add(edit self, sketch: Sketch) -> Bool {
  claim result == (every kept in old @sketches { kept.number != sketch.number })
  claim if not result { identical(self, old self) }

  // The latest 50 are kept. The number is written out, so that a change to `capacity` is noticed.
  claim if result {
    @sketches == [sketch] + old @sketches[..min(@sketches.size, 49)]
  }

  claim if result { @unread_pages == 0 }
  claim @drills == old @drills

  if @has(sketch.number) { return false }
  @unread_pages = 0
  @sketches.truncate(capacity - 1)
  @sketches.insert(0, sketch)
  true
}

// A bone's drills, oldest first.
pub fn Sketchbook.drills_of(self, place: Place) -> List<Drill> {
  @drills.filter(kept => kept.place == place)
}

// Returns the drill to compare it with, which is the latest that was kept for its bone and look.
pub fn Sketchbook.add_drill(edit self, finished: Drill) -> Drill? {
  claim @sketches == old @sketches and @unread_pages == 0

  // Its bone's latest five are kept, and no other bone loses any.
  spec had = (old self).drills_of(finished.place)
  claim @drills_of(finished.place) == had[max(0, had.size - 4)..] + [finished]
  claim every other: Place {
    other == finished.place or @drills_of(other) == (old self).drills_of(other)
  }

  claim (result is none) == (every kept in had { kept.look != finished.look })
  claim if result is some(earlier) {
    any at in 0..had.size {
      had[at] == earlier
        and earlier.look == finished.look
        and (every later in at + 1..had.size { had[later].look != finished.look })
    }
  }

  own = @drills_of(finished.place)
  latest = own[max(0, own.size - (drills_per_bone - 1))..] + [finished]
  others = @drills.filter(kept => kept.place != finished.place)
  prove every place: Place {
    (others + latest).filter(kept => kept.place == place)
      == if place == finished.place { latest } else { @drills_of(place) }
  } by {
    other_bones_stay(@drills, finished.place, place)
    filter_join(others, latest, kept => kept.place == place)
    if place == finished.place { filter_all(latest, kept => kept.place == place) }
  }

  @drills = others + latest
  @unread_pages = 0
  own.last_where(kept => kept.look == finished.look)
}

proof fn other_bones_stay(drills: [Drill], dropped: Place, other: Place) {
  claim other == dropped
    or identical(
      drills.filter(kept => kept.place != dropped).filter(kept => kept.place == other),
      drills.filter(kept => kept.place == other),
    )

  if drills.size > 0 { other_bones_stay(drills[..drills.size - 1], dropped, other) }
}

pub type Habit = faithful | caricature | toned_down | unclear

// How many rounds had each of these as their own verdict.
pub data Tally { caricatures: Int, toned_down: Int }

// If each round leaned either way by chance, the lead's standard deviation would be the square root
// of the two counts together. A habit needs more than twice that, and the overall verdict with it.
fn habit_shown(tally: Tally, overall: Verdict) -> Habit {
  lead = tally.caricatures - tally.toned_down
  is_clear = lead * lead > 4 * (tally.caricatures + tally.toned_down)
  match overall {
    :faithful => :faithful
    :caricature if is_clear and lead > 0 => :caricature
    :toned_down if is_clear and lead < 0 => :toned_down
    else => :unclear
  }
}

spec fn rounds_judged(sketches: [Sketch], verdict: Verdict) -> Int {
  sketches.count(sketch => lean.verdict_on(sketch.original, sketch.rebuilt) == verdict)
}

spec fn clearly_leads(ahead: Int, behind: Int) -> Bool {
  ahead > behind and (ahead - behind) * (ahead - behind) > 4 * (ahead + behind)
}

// These are averages, and the size and the slips are in half steps. The lean is judged over all of
// the animals' unusual features together.
pub data Habits {
  points: F64,
  size: F64,
  slips: [F64; place_count],
  leaning: Lean,
  tally: Tally,
  habit: Habit,
}

pub fn Sketchbook.habits(self) -> Habits? {
  claim (result is none) == @sketches.is_empty()
  claim if result is some(found) {
    found.leaning == lean.judge(@sketches.flat_map(sketch => {
      lean.features(sketch.original, score.compare(sketch.original, sketch.rebuilt))
    }))
  }

  spec pushed = rounds_judged(@sketches, :caricature)
  spec pulled = rounds_judged(@sketches, :toned_down)
  claim if result is some(found) {
    found.tally.caricatures == pushed and found.tally.toned_down == pulled
  }

  claim if result is some(found) {
    (found.habit == :caricature)
        == (clearly_leads(pushed, pulled) and found.leaning.verdict == :caricature)
      and (found.habit == :toned_down)
        == (clearly_leads(pulled, pushed) and found.leaning.verdict == :toned_down)
      and (found.habit == :faithful) == (found.leaning.verdict == :faithful)
  }

  // Nobody is given a habit for a few stray rounds, or with the gauge on the other side.
  claim if result is some(found) and found.habit == :caricature {
    pushed >= pulled + 5 and found.leaning.percent >= 100
  }

  claim if result is some(found) and found.habit == :toned_down {
    pulled >= pushed + 5 and found.leaning.percent <= 100
  }

  if @sketches.is_empty() { return none }
  scores = @sketches.map(sketch => sketch.marks())
  var slips = [0.0; place_count]
  for at, place in Place.all { slips[at] = average(scores, marks => marks.slip(place)) }
  leaning = lean.judge(@sketches.flat_map(sketch => sketch.features()))
  tally = Tally {
    caricatures: @sketches.count(sketch => sketch.verdict() == :caricature),
    toned_down: @sketches.count(sketch => sketch.verdict() == :toned_down),
  }

  Habits {
    points: average(scores, marks => marks.points()),
    size: average(scores, marks => marks.size),
    slips,
    leaning,
    tally,
    habit: habit_shown(tally, leaning.verdict),
  }
}

fn average(scores: [Score], of: fn(Score) -> Int) -> F64 { F64(scores.sum(of)) / F64(scores.size) }
