// Going back to correct a puppet moves no bone, on the chart or in the heap.
import test_tabs { BoundingBox, BrowserTab, css, role, wait }
import ../rules/anatomy { Place }
import ../testing/animal_7 { caricature, large_copy, open_comparison, open_workshop }
import ../testing/devices { widths }
import ../testing/playing {
  click_bones, hang_figure, hang_first_lit_bone, open_drill, play_drill_rounds, watch_to_the_end,
}
import ../testing/pointer { lift }
import ../testing/reading { column, current_place, drawn_length }

with test_tabs

const everything = "#heap, #chart, #heap .piece *, #chart .slot *"

test "after going back, every bone is on the same pixels as before, in a drill too" {
  set_time_limit(5m)
  (is_drill, width) = (each(false, true), each(1280, 390))
  tab = if is_drill { open_drill(:spine) } else { open_workshop() }
  tab.resize(width, 800)
  if is_drill { _ = watch_to_the_end(tab) }
  for _ in Place.all { _ = hang_first_lit_bone(tab) }
  tab.click(role(:tab, "Tail"))
  wait(1s)
  before = tab.bounding_boxes(css(everything))
  expect before.size > 100
  for _ in 0..2 {
    tab.press_in("Make them dance", "enter")
    tab.press_in("Correct it", "enter")
    expect tab.bounding_boxes(css(everything)) == before and current_place(tab) == ["Tail"]
  }
}

fn heap_at_each_width(tab: BrowserTab) -> List<BoundingBox> {
  widths.map(width => {
    tab.resize(width, 760)
    tab.bounding_box(css("#heap"))
  })
}

// By then the drill is saved, so the header has lost its button for stopping.
test "the heap is where it was when a drill's sixth puppet is corrected" {
  set_time_limit(5m)
  tab = open_drill(:upper_arm)
  _ = play_drill_rounds(tab, :upper_arm, [0; 5])
  tab.click("Next animal")
  var rebuilt = watch_to_the_end(tab)
  rebuilt[4] = 0
  hang_figure(tab, rebuilt)
  before = heap_at_each_width(tab)
  tab.click("Make them dance")
  tab.click("Correct it")
  expect heap_at_each_width(tab) == before
}

// The tests' browser skips a style sheet's animations, so this reads the class that starts them.
test "the heap slides into place after the fall, and not on the way back" {
  set_time_limit(120s)
  tab = open_workshop()
  expect tab.count(css(".arriving")) == 1
  click_bones(tab, caricature)
  tab.click("Make them dance")
  tab.click("Correct it")
  expect tab.count(css(".arriving")) == 0 and tab.count(css(".workshop")) == 1
}

test "a bone that was being tried or dragged when the dance began isn't on the chart afterward" {
  set_time_limit(120s)
  tab = open_workshop()
  click_bones(tab, caricature)
  if each(false, true) {
    lift(tab, "#heap", "Neck, 56 mm")
    tab.point_at(css("#chart"), 400.0, 200.0)
  } else {
    tab.hover("Neck, 56 mm")
  }

  expect drawn_length(tab, "#chart", "neck", "skull") == "56"
  tab.press_in("Make them dance", "enter")
  tab.point_at(css("h1"), 5.0, 5.0)
  tab.press_in("Correct it", "enter")
  expect drawn_length(tab, "#chart", "neck", "skull") == "32"
  expect tab.count(css(".held, .trial")) == 0
  expect tab.texts(css(".advice")) == ["Does the shin look right beside the rest?"]
}

test "in a narrow window, a bone that turns up under the pointer isn't tried until that moves" {
  set_time_limit(120s)
  tab = open_comparison(large_copy)
  tab.resize(520, 900)
  tab.click("Correct it")
  wait(1s)
  expect tab.name_of(css(".piece:hover")) == "Lower leg bone, 148 mm"
  expect tab.count(css(".trial")) == 0
  tab.hover("Lower leg bone, 148 mm")
  expect tab.count(css(".trial")) == 2
}

test "a double click on Correct it doesn't hang the bone that turns up under the pointer" {
  set_time_limit(120s)
  tab = open_comparison(large_copy)
  tab.resize(520, 900)
  tab.double_click("Correct it")
  expect tab.name_of(css(".piece:hover")) == "Lower leg bone, 148 mm"
  tab.click("Make them dance")
  expect column(tab, 3) == [76, 49, 135, 103, 64, 64, 112, 129].map(length => "{length} mm")
}
