// Erasing the sketchbook: what the page then shows, and what's left in the browser.
import json
import test_tabs { BrowserTab, TabStorageArea, css, open_tab }
import ../testing/animal_7 { caricature, open_comparison, play_a_second_try }
import ../testing/playing { correct, play_round_with_any_bones }
import ../testing/reading { drills_shown, first_score, notices, says_it_keeps_the_first_try }
import ../testing/samples { exact_copy }
import ../testing/saving {
  drill_entry, open_sketchbook, saved_text, saved_with_drills, two_sketches,
}

with test_tabs

test "the sketchbook is erased only if the player confirms" {
  tab = open_sketchbook(two_sketches)
  tab.click("Tear out every page")
  tab.click("Cancel")
  expect tab.count(css(".sketches li")) == 2
  tab.click("Tear out every page")
  tab.click("Erase it")
  tab.reload()
  tab.click("Sketchbook")
  expect tab.has_text(css(".sketchbook"), "It's blank so far.")
}

test "a sketchbook that's been erased isn't said to keep the first try" {
  tab = play_a_second_try()
  expect says_it_keeps_the_first_try(tab)
  tab.click("Sketchbook")
  tab.click("Tear out every page")
  tab.click("Erase it")
  tab.click("Close")
  expect not says_it_keeps_the_first_try(tab)
}

test "a sketchbook that has only drills can be erased" {
  tab = open_sketchbook(saved_with_drills([], [drill_entry(:neck, :glance, 1)]))
  tab.click("Tear out every page")
  tab.click("Erase it")
  for _ in 0..2 {
    expect drills_shown(tab, :neck).is_empty()
    expect tab.has_text(css(".sketchbook"), "It's blank so far.")
    tab.reload()
    tab.click("Sketchbook")
  }
}

test "a damaged sketchbook can be erased, even if none of it can be read" {
  good = json.encode(exact_copy(1))
  tab = open_sketchbook(each("damaged", saved_text(["7"]), saved_text([good, "7"])))
  tab.click("Tear out every page")
  tab.click("Cancel")
  expect notices(tab).size == 1
  tab.click("Tear out every page")
  tab.click("Erase it")
  for _ in 0..2 {
    expect tab.has_text(css(".sketchbook"), "It's blank so far.") and notices(tab).is_empty()
    tab.reload()
    tab.click("Sketchbook")
  }
}

test "a correction isn't saved even if the sketchbook has been erased since its first puppet" {
  set_time_limit(120s)
  tab = open_comparison(caricature)
  for control in ["Sketchbook", "Tear out every page", "Erase it", "Close"] { tab.click(control) }
  correct(tab, ["Neck, 42 mm"])
  expect first_score(tab) == ["Your first puppet scored 82."]
  tab.click("Sketchbook")
  expect tab.count(css(".sketches li")) == 0
}

// Every text that the site has stored, each after its key. With no accounts, there are no other
// areas.
fn everything_stored(tab: BrowserTab) -> List<Text> {
  [TabStorageArea.local, :session, :unsent].flat_map(area => {
    tab.stored_keys(area).map(key => "{key}: {tab.stored(area, key) else panic("it has a key")}")
  })
}

fn has_stored_a_round(tab: BrowserTab) -> Bool {
  everything_stored(tab).any(text => text.contains("rebuilt"))
}

fn cut_short(text: Str) -> Text { text.first_bytes(text.size - 5) }

test "a sketchbook that was damaged leaves no round in the browser once it's erased" {
  set_time_limit(120s)
  saved = saved_text([json.encode(exact_copy(1)), "null"])
  is_cut_short = each(false, true)
  tab = open_sketchbook(if is_cut_short { cut_short(saved) } else { saved }, address: "/?animal=7")
  tab.click("Close")
  play_round_with_any_bones(tab)
  for control in ["Sketchbook", "Tear out every page", "Cancel"] { tab.click(control) }
  expect tab.count(css(".sketches li")) == if is_cut_short { 1 } else { 2 }
  expect has_stored_a_round(tab)
  for control in ["Tear out every page", "Erase it"] { tab.click(control) }
  expect not has_stored_a_round(tab)
  tab.reload()
  expect not has_stored_a_round(tab)
}

type Damage = undamaged | bad_round | bad_drill | drills_not_a_list | unknown_field | cut_off

fn text_with(damage: Damage) -> Text {
  (round, drill) = (json.encode(exact_copy(1)), drill_entry(:neck, :look, 1))
  whole = saved_with_drills([round], [drill])
  match damage {
    :undamaged => whole
    :bad_round => saved_with_drills([round, round.replace("original", "origin")], [drill])
    :bad_drill => saved_with_drills([round], [drill, drill.replace("neck", "wing")])
    :drills_not_a_list => "\{\"sketches\": [{round}], \"drills\": {drill}\}"
    :unknown_field => whole.replace("drills", "exercises")
    :cut_off => cut_short(whole)
  }
}

// Another page of the same site may keep something here too.
fn expect_erased_only_once_confirmed(tab: BrowserTab) {
  tab.store(:local, "sketchbooks", "another page's")
  before = everything_stored(tab)
  for control in ["Tear out every page", "Cancel", "Tear out every page"] { tab.click(control) }
  expect everything_stored(tab) == before and has_stored_a_round(tab)
  tab.click("Erase it")
  for _ in 0..2 {
    expect not tab.is_visible("Tear out every page")
    expect everything_stored(tab).filter(text => text != `sketchbook: {"sketches":[],"drills":[]}`)
      == ["sketchbooks: another page's"]
    tab.reload()
    tab.click("Sketchbook")
  }
}

test "whatever the damage, and whether or not the page has heard of it, erasing leaves nothing" {
  (at_first, later, is_heard) =
    (each(Damage.undamaged, :cut_off), each(Damage.all), each(true, false))
  tab = open_sketchbook(text_with(at_first))
  tab.store(:local, "sketchbook", text_with(later), is_heard: is_heard)
  expect_erased_only_once_confirmed(tab)
}

test "erasing leaves nothing once a round has been saved over damage, even if the storage is full" {
  set_time_limit(120s)
  tab = open_sketchbook(text_with(each(Damage.all)), address: "/?animal=7")
  tab.click("Close")
  play_round_with_any_bones(tab)
  tab.click("Sketchbook")
  tab.set_storage_full(true)
  expect_erased_only_once_confirmed(tab)
}

test "copies that an earlier erasing left behind can be erased, though the sketchbook is blank" {
  tab = open_tab("/")
  tab.store(:local, each("sketchbook.replaced", "sketchbook.unread"), text_with(:bad_round))
  tab.reload()
  tab.click("Sketchbook")
  expect_erased_only_once_confirmed(tab)
}

test "a tab that was open during the erasing brings no round back" {
  set_time_limit(120s)
  first = open_sketchbook(text_with(:undamaged), address: "/?animal=7")
  first.click("Close")
  first.store(:local, "sketchbook", text_with(each(Damage.bad_round, :cut_off)))
  second = open_tab("/")
  for control in ["Sketchbook", "Tear out every page", "Erase it"] { second.click(control) }
  play_round_with_any_bones(first)
  expect everything_stored(first).join(" ").split_text("rebuilt").list().size == 2
}
