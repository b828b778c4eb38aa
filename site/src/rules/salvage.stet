// Reads a sketchbook's saved text, and keeps all that it can of one that's damaged.
import json { Json, RawJson }
import ./drill { Drill }
import ./sketch { Sketch }
import ./sketchbook { Sketchbook }

// A saved sketchbook whose lists are still text, so that one bad part can't spoil the rest.
data Parts { sketches: RawJson?, drills: RawJson? }
Parts is Json

// Returns none if what's saved isn't a list of entries at all.
pub fn read_saved(saved: Str) -> Sketchbook? {
  parts = try json.try_decode<Parts>(saved)
  sketch_pages = pages_in(parts.sketches)

  // A sketchbook from before there were drills has no list of them.
  drill_pages = if parts.drills is none { some(List<RawJson>()) } else { pages_in(parts.drills) }
  if sketch_pages is none and (drill_pages?.size else 0) == 0 { return none }

  // It's tried as a whole first, since Stet checks changes to a saved type only if it's read so.
  var book =
    json.try_decode<Sketchbook>(saved) else readable_part(sketch_pages else [], drill_pages else [])

  // Nobody can tell how many pages a list had if it's no longer a list, so it counts as one.
  if sketch_pages is none or drill_pages is none { book.unread_pages += 1 }
  book
}

fn pages_in(list: RawJson?) -> List<RawJson>? { json.try_decode<List<RawJson>>((try list).text()) }
fn read_page(page: RawJson) -> Sketch? { json.try_decode<Sketch>(page.text()) }
fn read_drill(page: RawJson) -> Drill? { json.try_decode<Drill>(page.text()) }

fn readable_part(pages: [RawJson], drill_pages: [RawJson]) -> Sketchbook {
  // No page that can be read is lost, and every other is counted.
  claim every page in pages {
    if read_page(page) is some(sketch) { result.sketches.has(sketch) }
  }

  claim every page in drill_pages {
    if read_drill(page) is some(drilled) { result.drills.has(drilled) }
  }

  claim result.unread_pages
    == pages.count(page => read_page(page) is none)
      + drill_pages.count(page => read_drill(page) is none)

  (sketches, drills) = (pages.filter_map(read_page), drill_pages.filter_map(read_drill))
  unread_pages = pages.size - sketches.size + drill_pages.size - drills.size
  Sketchbook { sketches, drills, unread_pages }
}
