import test_tabs { BrowserTab, css, open_tab, role, wait }
import ../testing/devices { Device, is_in_sight, is_inside, open_on, phone }
import ../testing/playing {
  hang_figure, open_drill, play_drill_rounds, play_round_with_any_bones, start_drill,
  watch_to_the_end,
}
import ../testing/reading { drills_shown, heading }
import ../testing/samples { exact_copy }
import ../testing/saving { drill_entry, entries_of, open_sketchbook, saved_text, saved_with_drills }

with test_tabs

test "a blank or a damaged sketchbook offers a drill for each bone" {
  tab = open_sketchbook(each(saved_text([]), saved_text(["7"]), "damaged"))
  for place in Place.all {
    tab.click("Drill the {place.label.lower_ascii()}")
    expect heading(tab) == "{place.label} drill, 1 of 6" and tab.is_visible("Raise the curtain")
    expect tab.count(css(".sketchbook")) == 0
    tab.click("Sketchbook")
  }
}

test "each round of a drill says where it is, and has the one look, thirteen necks and no link" {
  set_time_limit(5m)
  tab = open_drill(:neck, address: "/?animal=7")
  expect not tab.address().contains("animal")
  for round in 1..=6 {
    if round > 1 { tab.click("Next animal") }
    expect heading(tab) == "Neck drill, {round} of 6" and tab.is_visible(role(:timer, "4 s left"))
    original = watch_to_the_end(tab)
    expect original[1].abs() >= 3 and tab.count(css(".piece")) == 48
    expect tab.count(css("[aria-label^='Neck, ']")) == 13
    for length in [32, 37, 42, 49, 56, 64, 74, 85, 98, 113, 129, 149, 171] {
      expect tab.count(css("[aria-label='Neck, {length} mm']")) == 1
    }

    expect tab.texts(css("#chart .note")) == ["Stringing chart"]
    hang_figure(tab, original)
    expect heading(tab) == "Neck drill, {round} of 6" and tab.stored_keys(:local).is_empty()
    tab.click("Make them dance")
    expect heading(tab) == "Neck drill, {round} of 6"
    expect tab.is_visible("Bone for bone, that's the animal.")
    expect not tab.is_visible("Copy a link to this animal") and not tab.is_visible("Look · 8 s")
  }

  tab.reload()
  tab.click("Sketchbook")
  expect drills_shown(tab, :neck) == ["0% off · Glance"] and tab.count(css(".sketches li")) == 0
}

test "any of a thigh drill's 18 upper leg bones fits the thigh or the upper arm" {
  set_time_limit(120s)
  tab = open_drill(:thigh)
  _ = watch_to_the_end(tab)
  for label in ["Thigh", "Upper arm"] {
    tab.click(role(:tab, label))
    expect tab.count(css(".fits")) == 18 and tab.count(css(".fits[aria-label^=Upper]")) == 18
  }
}

// The collapse lasts 2.6 seconds, and a bone takes 0.6 to fall.
test "the last of the 48 bones has landed before the restringing begins" {
  tab = open_drill(:spine)
  wait(6s)
  expect tab.count(css(".raining")) == 48
  expect tab.attribute(css(".raining:last-child"), "style") == "animation-delay: 1896ms;"
}

// Everything that the open sketchbook says of its rounds.
fn of_the_rounds(tab: BrowserTab) -> List<Text> {
  tab.texts(css(".sketchbook .marks, .habits, .sketches li"))
}

test "a drill leaves fifty rounds as they were, and a later round leaves the drill" {
  set_time_limit(5m)
  tab = open_sketchbook(saved_text(entries_of(List.filled_by(50, at => exact_copy(1 + at)))))
  (before, names) = (of_the_rounds(tab), tab.texts(css(".sketches strong")))
  start_drill(tab, :neck, :glance)
  _ = play_drill_rounds(tab, :neck, [1; 6])
  tab.click("Sketchbook")
  expect of_the_rounds(tab) == before and before.size == 52
  expect drills_shown(tab, :neck) == ["15% off · Glance"]
  tab.click("Close")

  tab.click("See the summary")
  tab.click("Back to ordinary rounds")
  expect heading(tab) == "Put the Bones Back"
  tab.click("Raise the curtain")
  original = watch_to_the_end(tab)
  expect tab.count(css(".piece")) == 40
  hang_figure(tab, original)
  tab.click("Make them dance")
  expect tab.is_visible("Copy a link to this animal")
  tab.click("Sketchbook")
  expect tab.texts(css(".sketches strong"))[1..] == names[..49]
  expect drills_shown(tab, :neck) == ["15% off · Glance"]

  tab.click("Tear out every page")
  tab.click("Erase it")
  tab.reload()
  tab.click("Sketchbook")
  expect drills_shown(tab, :neck).is_empty() and tab.count(css(".sketches li")) == 0
}

test "a drill keeps what other tabs saved while it was under way" {
  set_time_limit(5m)
  (drilling, playing) = (open_drill(:neck), open_tab("/?animal=7"))
  _ = play_drill_rounds(drilling, :neck, [0; 5])
  drilling.click("Next animal")
  hang_figure(drilling, watch_to_the_end(drilling))
  earlier = drill_entry(:neck, :look, 1)
  playing.store(:local, "sketchbook", saved_with_drills([], [earlier]), is_heard: false)
  play_round_with_any_bones(playing)
  drilling.click("Make them dance")
  playing.click("Sketchbook")
  expect playing.texts(css(".sketches strong")) == ["Moorland Plodinger"]
  expect drills_shown(playing, :neck) == ["15% off · Look", "0% off · Glance"]
}

test "a spine drill can be played on a phone, and saving it clears the sketchbook's notice" {
  set_time_limit(5m)
  rounds = entries_of([exact_copy(1), exact_copy(2), exact_copy(3)])
  good = drill_entry(:neck, :look, 1)
  tab = open_on(Device { ..phone, reduces_motion: true }, "/")
  tab.store(:local, "sketchbook", saved_with_drills(rounds, [good.replace("neck", "wing"), good]))
  tab.click("Sketchbook")
  expect tab.texts(css(".damage")) == ["1 page couldn't be read."]
  expect not tab.overflows_horizontally(css(".sketchbook"))
  start_drill(tab, :spine, :glance)

  var rebuilt = watch_to_the_end(tab)
  (heap, grips) = (tab.bounding_box(css("#heap")), tab.bounding_boxes(css(".piece .grip")))
  expect grips.size == 48 and grips.all(grip => is_inside(grip, heap))
  expect is_in_sight(tab, css("#heap"), phone)
  for position in 1..=48 {
    placed =
      tab.attribute(css(".piece:nth-child({position})"), "transform") else panic("it isn't placed")
    tab.tap(css(".piece:nth-child({position})"))
    expect tab.count(css(".piece[transform='{placed}']")) == 0
    tab.tap(css("[role=tab]:has(.tied)"))
    tab.tap("Take down")
  }

  rebuilt[2] = 6
  tab.tap(role(:tab, "Skull"))
  hang_figure(tab, rebuilt)
  chart = tab.bounding_box(css("#chart"))
  expect tab.bounding_boxes(css("#chart :is(.bone, .hoof)")).all(bone => is_inside(bone, chart))
  tab.click("Make them dance")
  tab.click("Next animal")
  _ = play_drill_rounds(tab, :spine, [0; 5])
  tab.click("Sketchbook")
  expect tab.count(css(".damage")) == 0 and tab.count(css(".sketches li")) == 3
  expect drills_shown(tab, :neck) == ["15% off · Look"] and drills_shown(tab, :spine).size == 1
}

test "random clicks and keys break nothing in a drill" {
  set_time_limit(120s)
  tab = open_drill(:shin)
  _ = play_drill_rounds(tab, :shin, [0])
  tab.run_random_steps(40)
}
