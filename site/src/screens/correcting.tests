// Going back from a comparison to correct the puppet, and making them dance again.
import test_tabs { BrowserTab, css, role, wait }
import ../rules/anatomy { Place }
import ../testing/animal_7 { caricature, large_copy, open_comparison, open_workshop, true_bones }
import ../testing/playing {
  click_bones, correct, hang_first_lit_bone, open_drill, play_round_with_bone_moved, watch_the_show,
  watch_to_the_end,
}
import ../testing/pointer { hung_grip, lift }
import ../testing/reading {
  column, current_place, drawn_length, drills_shown, first_score, heading, marks, transform_of,
}
import ../testing/samples { exact_copy }
import ../testing/saving { entries_of, open_sketchbook, saved_text }

with test_tabs

test "going back shows the chart as it was left, and each correction gets its own marks" {
  set_time_limit(120s)
  tab = open_workshop()
  click_bones(tab, caricature)
  tab.click(role(:tab, "Tail"))
  tab.click("Make them dance")
  expect marks(tab) == ["82 out of 100", "Just right", "Caricature"] and first_score(tab).is_empty()
  expect tab.texts(css("button.big")) == ["Correct it", "Next animal"]
  expect tab.texts(css("button.primary")) == ["Next animal"]

  tab.click("Correct it")
  expect tab.count(css(".knot.tied")) == 8 and tab.count(css(".piece")) == 32
  expect current_place(tab) == ["Tail"] and tab.is_enabled("Make them dance")
  tab.click(role(:tab, "Neck"))
  tab.click("Longer")
  tab.click("Longer")
  tab.click("Make them dance")
  expect marks(tab) == ["94 out of 100", "Just right", "Caricature"]
  expect first_score(tab) == ["Your first puppet scored 82."]
  expect column(tab, 3)[1] == "42 mm" and drawn_length(tab, "#yours", "neck", "skull") == "42"
  expect column(tab, 4) == List<Text>.filled(7, "In proportion") + ["15% too long"]
  expect tab.count(css("#yours .short")) == 0 and tab.count(css("#yours .long")) == 2

  tab.click("Correct it")
  tab.click(role(:tab, "Shin"))
  tab.click("Lower leg bone, 112 mm")
  tab.click("Make them dance")
  expect marks(tab) == ["100 out of 100", "Just right", "Faithful"]
  expect first_score(tab) == ["Your first puppet scored 82."]
  expect tab.texts(css("button.big")) == ["Next animal"]
}

test "an exact first puppet has nothing to correct" {
  tab = open_comparison(true_bones)
  expect tab.texts(css("button.big")) == ["Next animal"] and first_score(tab).is_empty()
}

test "a large copy can be corrected, and dances again from the beginning with both switches off" {
  set_time_limit(120s)
  tab = open_comparison(large_copy)
  opening = transform_of(tab, "#original", "shin").cut_text("rotate").1
  expect marks(tab) == ["100 out of 100", "15% too large", "Faithful"]
  wait(1250ms)
  expect transform_of(tab, "#original", "shin").cut_text("rotate").1 != opening
  for control in ["Trace the original", "Match the sizes", "Pause"] { tab.click(control) }

  correct(tab, ["Skull, 66 mm"])
  expect marks(tab)[..2] == ["94 out of 100", "15% too large"]
  expect column(tab, 4)[0] == "13% too short"
  expect first_score(tab) == ["Your first puppet scored 100."]
  expect not tab.is_checked("Trace the original") and not tab.is_checked("Match the sizes")
  expect transform_of(tab, "#original", "shin").cut_text("rotate").1 == opening
  wait(1250ms)
  expect transform_of(tab, "#original", "shin").cut_text("rotate").1 != opening
}

test "a correction may change nothing, or be worse" {
  set_time_limit(120s)
  tab = open_comparison(caricature)
  correct(tab, [])
  expect marks(tab)[0] == "82 out of 100"
  expect first_score(tab) == ["Your first puppet scored 82."]
  correct(tab, ["Tail, 119 mm"])
  expect marks(tab)[0] == "70 out of 100" and column(tab, 4)[3] == "32% too long"
  expect first_score(tab) == ["Your first puppet scored 82."]
}

test "a correction can take a bone down, and drag two to each other's places" {
  set_time_limit(120s)
  tab = open_comparison(caricature)
  tab.click("Correct it")
  tab.click(role(:tab, "Skull"))
  tab.click("Take down")
  expect tab.is_disabled("1 bone to go")
  tab.click("Skull, 66 mm")
  lift(tab, "#chart", hung_grip("thigh"))
  tab.point_at(css("#chart"), 520.0, 380.0)
  tab.pointer_up()
  tab.click("Make them dance")
  expect marks(tab) == ["34 out of 100", "Just right", "Both ways"]
  expect column(tab, 4)[4] == "75% too long" and column(tab, 4)[6] == "43% too short"
}

test "after a correction, the next animal dances, starts with an empty chart, and is kept" {
  set_time_limit(120s)
  tab = open_comparison(caricature)
  correct(tab, ["Neck, 42 mm"])
  tab.click("Next animal")
  expect tab.is_visible(role(:timer))
  _ = watch_to_the_end(tab)
  expect tab.count(css(".piece")) == 40 and tab.count(css("#chart .gap")) == 8
  for _ in Place.all { _ = hang_first_lit_bone(tab) }
  tab.click("Make them dance")
  expect first_score(tab).is_empty()
  tab.click("Sketchbook")
  expect tab.count(css(".sketches li")) == 2
  expect tab.texts(css(".sketches li > span"))[1] == "82 · Caricature"
}

const repeat_note = "You've restrung this animal before, so your sketchbook keeps your first try."

test "a correction saves nothing, and is called a second try only if its first puppet was" {
  set_time_limit(120s)
  is_repeat = each(false, true)
  earlier = entries_of([exact_copy(if is_repeat { 7 } else { 8 })])
  tab = open_sketchbook(saved_text(earlier), address: "/?animal=7")
  tab.click("Close")
  watch_the_show(tab)
  click_bones(tab, caricature)
  tab.click("Make them dance")
  saved = tab.stored(:local, "sketchbook")
  correct(tab, ["Neck, 42 mm"])
  expect tab.stored(:local, "sketchbook") == saved and tab.is_visible(repeat_note) == is_repeat

  // The sketchbook's own try at this animal, if it has one from before, scored 100.
  expect first_score(tab) == ["Your first puppet scored 82."]
}

// Each first puppet's neck is a step too far from ordinary, and each correction makes it true.
test "a drill counts each animal's first puppet, once, however it's corrected" {
  set_time_limit(5m)
  tab = open_drill(:neck)
  for round in 1..=6 {
    original = play_round_with_bone_moved(tab, :neck, 1)
    onward = if round < 6 { "Next animal" } else { "See the summary" }
    expect tab.texts(css("button.big")) == ["Correct it", onward] and first_score(tab).is_empty()
    saved = tab.stored(:local, "sketchbook")
    correct(tab, [])
    tab.click("Correct it")
    expect heading(tab) == "Neck drill, {round} of 6" and tab.count(css(".piece")) == 40
    tab.click(role(:tab, "Neck"))
    tab.click(if original[1] > 0 { "Shorter" } else { "Longer" })
    tab.click("Make them dance")
    expect heading(tab) == "Neck drill, {round} of 6" and marks(tab)[0] == "100 out of 100"
    expect first_score(tab) == ["Your first puppet scored 94."]
    expect tab.stored(:local, "sketchbook") == saved and (saved is none) == (round < 6)
    tab.click(onward)
  }

  expect tab.texts(css(".summary .mark")) == ["15% off", "6 exaggerated, 0 toned down"]
  expect tab.count(css(".progress")) == 0
  tab.click("Sketchbook")
  expect drills_shown(tab, :neck) == ["15% off · Glance"] and tab.count(css(".sketches li")) == 0
}

fn tab_to(tab: BrowserTab, target: Str) {
  for _ in 0..20 {
    if tab.is_focused(target) { return }
    tab.press("tab")
  }

  panic("the Tab key doesn't reach it")
}

fn press_by_keys(tab: BrowserTab, control: Str) {
  tab_to(tab, control)
  tab.press("enter")
}

test "a puppet can be corrected twice by the keyboard alone" {
  set_time_limit(120s)
  tab = open_workshop()
  click_bones(tab, caricature)
  tab.click(role(:tab, "Tail"))
  tab.click("Make them dance")
  press_by_keys(tab, "Correct it")
  expect tab.is_focused(css("#heap"))
  tab_to(tab, role(:tab, "Tail"))
  for _ in 0..2 { tab.press("left") }
  for control in ["Longer", "Longer", "Make them dance"] { press_by_keys(tab, control) }
  expect marks(tab) == ["94 out of 100", "Just right", "Caricature"]

  press_by_keys(tab, "Correct it")
  tab_to(tab, role(:tab, "Neck"))
  tab.press("end")
  for control in ["Shorter", "Make them dance"] { press_by_keys(tab, control) }
  expect marks(tab) == ["100 out of 100", "Just right", "Faithful"]
  expect first_score(tab) == ["Your first puppet scored 82."]
}
