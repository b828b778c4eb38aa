// What's left in the browser once the sketchbook has been erased.
import json
import test_tabs { BrowserTab, TabStorageArea, css }
import ../helpers { exact_copy, open_sketchbook, play_anyhow, saved_text }

with test_tabs

// Every text that the site has stored, each after its key.
fn everything_stored(tab: BrowserTab) -> List<Text> {
  TabStorageArea.all.flat_map(area => {
    tab.stored_keys(area).map(key => "{key}: {tab.stored(area, key) else panic("it has a key")}")
  })
}

fn has_stored_a_round(tab: BrowserTab) -> Bool {
  everything_stored(tab).any(text => text.contains("rebuilt"))
}

fn cut_short(text: Str) -> Text { text.first_bytes(text.size - 5) }

test "a sketchbook that was damaged leaves no round in the browser once it's erased" {
  set_time_limit(120s)
  saved = saved_text([json.encode(exact_copy(1)), "null"])
  is_cut_short = each(false, true)
  tab = open_sketchbook(if is_cut_short { cut_short(saved) } else { saved }, address: "/?animal=7")
  tab.click("Close")
  play_anyhow(tab)
  for control in ["Sketchbook", "Tear out every page", "Cancel"] { tab.click(control) }
  expect tab.count(css(".sketches li")) == if is_cut_short { 1 } else { 2 }
  expect has_stored_a_round(tab)
  for control in ["Tear out every page", "Erase it"] { tab.click(control) }
  expect not has_stored_a_round(tab)
  tab.reload()
  expect not has_stored_a_round(tab)
}
