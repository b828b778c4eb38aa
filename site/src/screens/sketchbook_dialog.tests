import test_tabs { BrowserTab, css, open_tab }
import ../testing/animal_7 { caricature, first_try, open_comparison, play_a_second_try, true_bones }
import ../testing/playing { click_bones, watch_the_show }
import ../testing/reading { drawn_length, says_it_keeps_the_first_try }
import ../testing/saving { open_sketchbook, two_sketches }

with test_tabs

test "the sketchbook shows the averages, and an animal that's bent by them" {
  tab = open_sketchbook(two_sketches)
  expect tab.texts(css(".sketchbook .mark")) == ["91 out of 100", "7% too large", "No clear habit"]
  expect tab.texts(css(".slips .slip"))[..4]
    == ["In proportion", "15% too long", "In proportion", "7% too short"]
  expect drawn_length(tab, ".minds-eye .truth", "neck", "skull") == "74"
  expect drawn_length(tab, ".minds-eye .memory", "neck", "skull") == "85"
  expect tab.texts(css(".sketches strong")) == ["Attic Trumodon", "Moorland Clabadillo"]
  expect tab.texts(css(".sketches span")) == ["88 · Caricature", "94 · Faithful"]
  expect drawn_length(tab, ".sketches li:first-child .memory", "neck", "skull") == "171"
}

// One neck gains 2 steps, and an upper arm is pulled back by 6, of which 3 count. That leaves 19 of
// the two animals' 20 steps of oddness, or 95%.
test "rounds that lean opposite ways are weighed together" {
  tab = open_sketchbook(two_sketches.replace("[-2,5,1,1,4,1,1,0]", "[-3,4,0,1,-3,0,0,-1]"))
  expect tab.texts(css(".sketches span")) == ["88 · Caricature", "64 · Toned down"]
  expect tab.texts(css(".sketchbook .mark")) == ["76 out of 100", "Just right", "No clear habit"]
  expect tab.attribute(css(".sketchbook .dial span"), "style") == "left: 45%;"
}

test "a round is kept over a reload, and a second try at the same animal isn't" {
  set_time_limit(120s)
  tab = open_comparison(caricature)
  expect not tab.has_text(css("main"), "restrung this animal before")
  tab.reload()
  watch_the_show(tab)
  click_bones(tab, true_bones)
  tab.click("Make them dance")
  expect tab.has_text(css("main"), "restrung this animal before")
  tab.click("Sketchbook")
  expect tab.texts(css(".sketches span")) == ["82 · Caricature"]
}

test "two tabs that play at the same time both add to the sketchbook" {
  set_time_limit(120s)
  (first, second) = (open_tab("/?animal=7"), open_tab("/?animal=1"))
  for tab in [first, second] { watch_the_show(tab) }
  click_bones(first, true_bones)
  for _ in 0..8 {
    second.press("tab")
    second.press("enter")
  }

  for tab in [first, second] { tab.click("Make them dance") }
  first.click("Sketchbook")
  expect first.texts(css(".sketches strong")) == ["Moorland Clabadillo", "Moorland Plodinger"]
}

test "whatever another tab makes of the sketchbook, the first try is said to be kept only if it is" {
  tab = play_a_second_try()

  // An open page holds on to the last sketchbook that it could read.
  for (saved, is_kept) in [
    (two_sketches, false),
    ("\{}", false),
    (first_try, true),
    ("damaged", true),
  ] {
    tab.store(:local, "sketchbook", saved)
    tab.click("Sketchbook")
    expect tab.has_text(css(".sketchbook"), "Moorland Plodinger") == is_kept
    tab.click("Close")
    expect says_it_keeps_the_first_try(tab) == is_kept
  }
}
