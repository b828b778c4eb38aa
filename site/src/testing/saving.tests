// Writes a sketchbook's saved text, and opens the page with it.
import json
import test_tabs { BrowserTab, open_tab }
import ../rules/anatomy { Place }
import ../rules/look { Look }
import ../rules/sketch { Sketch }
import ./samples { drill_with }

pub fn entries_of(sketches: [Sketch]) -> List<Text> { sketches.map(sketch => json.encode(sketch)) }

// The entry for a drill whose bone was this many steps too long in every round.
pub fn drill_entry(place: Place, look: Look, steps: Int) -> Text {
  json.encode(drill_with(place, look, [steps; 6]))
}

// The text that's saved for a sketchbook with these entries.
pub fn saved_text(entries: [Text]) -> Text { "\{\"sketches\": [{entries.join(", ")}]\}" }

pub fn saved_with_drills(entries: [Text], drills: [Text]) -> Text {
  "\{\"sketches\": [{entries.join(", ")}], \"drills\": [{drills.join(", ")}]\}"
}

// Animal 2 has a neck that's two steps too long, and animal 1 is a step too large but for its tail.
pub const two_sketches = """
  \{"sketches": [
    \{"number": 2, "original": [-3,4,0,1,3,0,0,-1], "rebuilt": [-3,6,0,1,3,0,0,-1]},
    \{"number": 1, "original": [-3,4,0,1,3,0,0,-1], "rebuilt": [-2,5,1,1,4,1,1,0]}]}
  """

pub fn open_sketchbook(saved: Str, address: Str = "/") -> BrowserTab {
  tab = open_tab(address)
  tab.store(:local, "sketchbook", saved)
  tab.reload()
  tab.click("Sketchbook")
  tab
}
