// Abandoning a round, a correction or a drill, by a reload or by starting or stopping a drill.
import test_tabs { BrowserTab, css, role }
import ../testing/animal_7 { caricature, open_comparison, open_workshop, true_bones }
import ../testing/playing {
  click_bones, hang_first_lit_bone, open_drill, play_drill_rounds, play_round_with_bone_moved,
  watch_to_the_end,
}
import ../testing/reading { drills_shown, heading }

with test_tabs

fn questions(tab: BrowserTab) -> List<Text> { tab.texts(css("dialog.confirm h2")) }

test "the browser asks before a reload throws away a half-strung puppet" {
  tab = open_workshop()
  click_bones(tab, true_bones[..7])
  tab.reload()
  expect tab.browser_messages() == ["Leave site?"]
}

type RoundProgress = empty | one_bone | full | emptied | finished | next_round

test "leaving is asked about just when there's a hung bone that hasn't been scored" {
  set_time_limit(120s)
  progress = each(RoundProgress.all)
  tab = open_workshop()
  match progress {
    :empty => {}
    :one_bone | :emptied => tab.click("Skull, 66 mm")
    :full | :finished | :next_round => click_bones(tab, true_bones)
  }

  if progress == :emptied {
    tab.click(role(:tab, "Skull"))
    tab.click("Take down")
  }

  if progress is :finished | :next_round { tab.click("Make them dance") }
  if progress == :next_round { tab.click("Next animal") }
  tab.reload()
  expect tab.browser_messages().size == if progress is :one_bone | :full { 1 } else { 0 }
}

fn at_third_chart() -> BrowserTab {
  tab = open_drill(:neck)
  _ = play_drill_rounds(tab, :neck, [0, 0])
  tab.click("Next animal")
  _ = watch_to_the_end(tab)
  tab
}

test "stopping a drill at its third chart asks, and saves nothing" {
  set_time_limit(5m)
  tab = at_third_chart()
  before = tab.screen()
  tab.click("Stop the drill")
  expect questions(tab) == ["Abandon this drill?"]
  tab.click("Cancel")
  expect tab.screen() == before and heading(tab) == "Neck drill, 3 of 6"

  tab.click("Stop the drill")
  tab.click("Abandon it")
  expect heading(tab) == "Put the Bones Back" and not tab.is_visible("Stop the drill")
  tab.click("Raise the curtain")
  _ = watch_to_the_end(tab)
  expect tab.count(css(".piece")) == 40 and tab.stored_keys(:local).is_empty()
  tab.reload()
  expect tab.browser_messages().is_empty()
}

test "a reload at a drill's third chart has the browser ask, and saves nothing" {
  set_time_limit(5m)
  tab = at_third_chart()
  tab.reload()
  expect tab.browser_messages() == ["Leave site?"]
  expect heading(tab) == "Put the Bones Back" and tab.stored_keys(:local).is_empty()
}

type DrillProgress = empty_chart | one_bone | first_comparison
type Exit = stop | reload | other_drill

test "each way out of a drill asks just when a bone has been hung in it" {
  set_time_limit(120s)
  (progress, exit) = (each(DrillProgress.all), each(Exit.all))
  tab = open_drill(:neck)
  if progress == :first_comparison {
    _ = play_drill_rounds(tab, :neck, [0])
  } else {
    _ = watch_to_the_end(tab)
  }

  if progress == :one_bone { _ = hang_first_lit_bone(tab) }
  match exit {
    :stop => tab.click("Stop the drill")
    :reload => tab.reload()
    :other_drill => {
      tab.click("Sketchbook")
      tab.click("Drill the tail")
    }
  }

  expect questions(tab).size + tab.browser_messages().size
    == if progress == :empty_chart { 0 } else { 1 }
  if not questions(tab).is_empty() { tab.click("Abandon it") }
  expect heading(tab)
    == if exit == :other_drill { "Tail drill, 1 of 6" } else { "Put the Bones Back" }
  expect tab.stored_keys(:local).is_empty()
}

test "a drill's later dance can't be covered by a question, but a reload there is asked about" {
  set_time_limit(120s)
  tab = open_drill(:neck)
  _ = play_drill_rounds(tab, :neck, [0])
  tab.click("Next animal")
  expect tab.is_disabled("Stop the drill") and tab.is_disabled("Sketchbook")
  tab.reload()
  expect tab.browser_messages() == ["Leave site?"]
}

test "once the sixth puppet is finished, there's nothing to stop and nothing to ask" {
  set_time_limit(5m)
  tab = open_drill(:neck)
  _ = play_drill_rounds(tab, :neck, [0; 6])
  expect not tab.is_visible("Stop the drill")
  tab.click("Sketchbook")
  tab.click("Drill the tail")
  expect heading(tab) == "Tail drill, 1 of 6"
  tab.click("Stop the drill")
  tab.click("Sketchbook")
  expect drills_shown(tab, :neck) == ["0% off · Glance"] and drills_shown(tab, :tail).is_empty()
}

test "starting a drill asks if a bone is hung in an ordinary round" {
  set_time_limit(120s)
  tab = open_workshop()
  tab.click("Skull, 66 mm")
  tab.click("Sketchbook")
  tab.click("Drill the neck")
  expect questions(tab) == ["Abandon this round?"]
  tab.click("Cancel")
  tab.click("Close")
  expect tab.is_visible("7 bones to go") and tab.address().contains("animal=7")

  tab.click("Sketchbook")
  tab.click("Drill the neck")
  tab.click("Abandon it")
  tab.click("Raise the curtain")
  _ = watch_to_the_end(tab)
  expect tab.is_visible("8 bones to go") and tab.count(css(".piece")) == 48
}

test "starting a drill doesn't ask at an ordinary round's empty chart, or at its comparison" {
  set_time_limit(120s)
  tab = if each(true, false) { open_workshop() } else { open_comparison(true_bones) }
  tab.click("Sketchbook")
  tab.click("Drill the neck")
  expect questions(tab).is_empty() and heading(tab) == "Neck drill, 1 of 6"
}

test "leaving a correction asks, and keeps the round that was saved before it" {
  set_time_limit(120s)
  tab = open_comparison(caricature)
  tab.click("Correct it")
  tab.click("Neck, 42 mm")
  if each(false, true) {
    tab.reload()
    expect tab.browser_messages() == ["Leave site?"]
  } else {
    tab.click("Sketchbook")
    tab.click("Drill the neck")
    expect questions(tab) == ["Abandon this correction?"]
    expect tab.is_visible("Your sketchbook stays as it is.")
    tab.click("Abandon it")
    tab.click("Raise the curtain")
    _ = play_round_with_bone_moved(tab, :neck, 1)
    expect heading(tab) == "Neck drill, 1 of 6" and tab.count(css(".first-score")) == 0
  }

  tab.click("Sketchbook")
  expect tab.texts(css(".sketches li > span")) == ["82 · Caricature"]
}

test "leaving a drill's correction abandons the drill, unless its sixth puppet had saved it" {
  set_time_limit(5m)
  is_sixth = each(false, true)
  tab = open_drill(:neck)
  _ = play_drill_rounds(tab, :neck, List.filled(if is_sixth { 6 } else { 1 }, 1))
  tab.click("Correct it")
  expect tab.is_visible("Stop the drill") == not is_sixth
  tab.click("Sketchbook")
  tab.click("Drill the tail")
  expect questions(tab)
    == [if is_sixth { "Abandon this correction?" } else { "Abandon this drill?" }]
  expect tab.is_visible("Nothing from it will be saved.") == not is_sixth
  tab.click("Abandon it")
  tab.click("Sketchbook")
  expect drills_shown(tab, :neck).size == if is_sixth { 1 } else { 0 }
}
