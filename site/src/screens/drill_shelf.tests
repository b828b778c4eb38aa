import test_tabs { BrowserTab, css }
import ../testing/reading { drills_shown, notices }
import ../testing/samples { exact_copy }
import ../testing/saving { drill_entry, entries_of, open_sketchbook, saved_with_drills }

with test_tabs

test "each bone shows its own drills, oldest first" {
  drills = [
    drill_entry(:neck, :glance, 2), drill_entry(:shin, :look, 0), drill_entry(:neck, :study, -1),
  ]
  tab = open_sketchbook(saved_with_drills([], drills))
  expect drills_shown(tab, :neck) == ["32% off · Glance", "15% off · Study"]
  expect drills_shown(tab, :shin) == ["0% off · Look"] and tab.count(css(".drills ol li")) == 3
  expect tab.count(css(".sketches li")) == 0 and notices(tab).is_empty()
  expect not tab.has_text(css(".sketchbook"), "It's blank so far.")
}

test "the fullest sketchbook shows all of its rounds and drills, and fits a small phone" {
  set_time_limit(120s)
  rounds = entries_of(List.filled_by(50, at => exact_copy(1 + at)))
  drills = Place.all.flat_map(place => List.filled(5, drill_entry(place, :glance, -9)))
  tab = open_sketchbook(saved_with_drills(rounds, drills))
  expect tab.count(css(".sketches li")) == 50
  expect tab.texts(css(".drills ol li")) == List<Text>.filled(40, "252% off · Glance")
  tab.resize(each(320, 390), 800)
  expect not tab.overflows_horizontally(css(".sketchbook"))
}
