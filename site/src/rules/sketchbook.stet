// The rounds and the drills that the player has finished, and which of them are kept.
import json { Json }
import ./anatomy { Place }
import ./animal { Number }
import ./drill { Drill }
import ./sketch { Sketch }

pub const capacity = 50
pub const drills_per_bone = 5

// The newest sketch comes first, and each bone's newest drill last. `unread_pages` counts the saved
// entries that were left out.
pub data Sketchbook {
  sketches: List<Sketch> = [],
  drills: List<Drill> = [],
  unread_pages: Size = 0,
}

pub Sketchbook is Json { skip unread_pages }

pub fn Sketchbook.has(self, number: Number) -> Bool {
  @sketches.any(sketch => sketch.number == number)
}

// A second try at an animal isn't kept, since by then the player has seen the answer.
pub fn Sketchbook.add(edit self, sketch: Sketch) -> Bool {
  claim result == (every kept in old @sketches { kept.number != sketch.number })
  claim if not result { identical(self, old self) }

  // The latest 50 are kept. The number is written out, so that a change to `capacity` is noticed.
  claim if result {
    @sketches == [sketch] + old @sketches[..min(@sketches.size, 49)]
  }

  claim if result { @unread_pages == 0 }
  claim @drills == old @drills

  if @has(sketch.number) { return false }
  @unread_pages = 0
  @sketches.truncate(capacity - 1)
  @sketches.insert(0, sketch)
  true
}

// A bone's drills, oldest first.
pub fn Sketchbook.drills_of(self, place: Place) -> List<Drill> {
  @drills.filter(kept => kept.place == place)
}

// Returns the drill to compare it with, which is the latest that was kept for its bone and look.
pub fn Sketchbook.add_drill(edit self, finished: Drill) -> Drill? {
  claim @sketches == old @sketches and @unread_pages == 0

  // Its bone's latest five are kept, and no other bone loses any.
  spec had = (old self).drills_of(finished.place)
  claim @drills_of(finished.place) == had[max(0, had.size - 4)..] + [finished]
  claim every other: Place {
    other == finished.place or @drills_of(other) == (old self).drills_of(other)
  }

  claim (result is none) == (every kept in had { kept.look != finished.look })
  claim if result is some(earlier) {
    any at in 0..had.size {
      had[at] == earlier
        and earlier.look == finished.look
        and (every later in at + 1..had.size { had[later].look != finished.look })
    }
  }

  own = @drills_of(finished.place)
  latest = own[max(0, own.size - (drills_per_bone - 1))..] + [finished]
  others = @drills.filter(kept => kept.place != finished.place)
  prove every place: Place {
    (others + latest).filter(kept => kept.place == place)
      == if place == finished.place { latest } else { @drills_of(place) }
  } by {
    other_bones_stay(@drills, finished.place, place)
    filter_join(others, latest, kept => kept.place == place)
    if place == finished.place { filter_all(latest, kept => kept.place == place) }
  }

  @drills = others + latest
  @unread_pages = 0
  own.last_where(kept => kept.look == finished.look)
}

proof fn other_bones_stay(drills: [Drill], dropped: Place, other: Place) {
  claim other == dropped
    or identical(
      drills.filter(kept => kept.place != dropped).filter(kept => kept.place == other),
      drills.filter(kept => kept.place == other),
    )

  if drills.size > 0 { other_bones_stay(drills[..drills.size - 1], dropped, other) }
}
