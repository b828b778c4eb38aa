// When the chart shows a bone that isn't hung, and what a finger that rests on a bone does.
import test_tabs { BrowserTab, css, open_blank_tab, role, wait }
import ../helpers {
  caricature, column, drawn_length, marks, open_workshop, pick_all, spot_on, watch_the_show,
}
import ../measuring { Spot }

with test_tabs

const neck = "Neck, 42 mm"

fn open_phone() -> BrowserTab {
  tab = open_blank_tab()
  tab.add_touch_screen()
  tab.resize(390, 800)
  tab.visit("/?animal=7")
  watch_the_show(tab)
  tab
}

// Goes from the empty chart to correcting a puppet whose neck is 32 mm, with the neck selected.
fn correct_the_neck(tab: BrowserTab) {
  pick_all(tab, caricature)
  tab.click("Make them dance")
  tab.click("Correct it")
  tab.click(role(:tab, "Neck"))
}

// The spot that's this many pixels to the right of the middle of the heap's 42 mm neck.
fn by_the_neck(tab: BrowserTab, pixels: F64 = 0.0) -> Spot {
  spot_on(tab, neck, 24.0, 2.0) + Spot { x: pixels * 640.0 / tab.bounding_box(css("#heap")).width }
}

// Rests a finger on that neck, and then moves it to each of these offsets.
fn touch(tab: BrowserTab, time: Duration, offsets: [F64] = []) {
  spots = ([0.0] + offsets).map(pixels => by_the_neck(tab, pixels: pixels))
  tab.finger_down(css("#heap"), spots[0].x, spots[0].y)
  wait(time)
  for spot in spots[1..] { tab.finger_move(css("#heap"), spot.x, spot.y) }
}

fn point(tab: BrowserTab, pixels: F64 = 0.0) {
  spot = by_the_neck(tab, pixels: pixels)
  tab.point_at(css("#heap"), spot.x, spot.y)
}

fn point_away(tab: BrowserTab) { tab.point_at(css("h1"), 5.0, 5.0) }

// On the way back, a browser tells the element that had the focus that it has it again.
fn visit_another_tab(tab: BrowserTab) {
  has_focus = tab.count(css(":focus")) == 1
  if has_focus { tab.fire_event(css(":focus"), "blur") }
  tab.hide()
  tab.show()
  if has_focus { tab.fire_event(css(":focus"), "focus") }
}

fn shown_neck(tab: BrowserTab) -> Text { drawn_length(tab, "#chart", "neck", "skull") }

fn expect_neck_unchanged(tab: BrowserTab) {
  expect shown_neck(tab) == "32"
  wait(5s)
  expect shown_neck(tab) == "32"
  tab.click("Make them dance")
  expect marks(tab)[0] == "82 out of 100"
}

test "a touch that doesn't move hangs its bone, however long it rests" {
  set_time_limit(120s)
  tab = open_phone()
  correct_the_neck(tab)
  touch(tab, each(100ms, 300ms, 1500ms))
  tab.finger_up()
  tab.click("Make them dance")
  expect marks(tab)[0] == "94 out of 100" and column(tab, 4)[1] == "In proportion"
}

test "on an empty chart, it hangs that bone and no other" {
  set_time_limit(120s)
  tab = open_phone()
  touch(tab, each(100ms, 300ms, 1500ms))
  tab.finger_up()
  expect tab.is_disabled("7 bones to go") and not tab.is_visible(neck)
}

test "a finger that drags a bone and brings it back, or is interrupted, hangs nothing" {
  set_time_limit(120s)
  tab = open_phone()
  correct_the_neck(tab)
  touch(tab, 500ms, offsets: [40.0, 0.0])
  if each(false, true) { tab.cancel_touch() } else { tab.finger_up() }
  expect_neck_unchanged(tab)
}

test "a bone that the mouse has left isn't on the chart after a visit to another tab" {
  set_time_limit(120s)
  tab = open_workshop()
  correct_the_neck(tab)
  point(tab)
  ending = each("dropped", "escaped", "right-clicked")
  if ending == "right-clicked" {
    tab.right_click(css("#heap"))
  } else {
    tab.pointer_down()
    point(tab, pixels: 20.0)
    if ending == "escaped" { tab.press("escape") }
    tab.pointer_up()
  }

  point_away(tab)
  visit_another_tab(tab)
  expect_neck_unchanged(tab)
}

fn tab_to_the_neck(tab: BrowserTab) {
  tab.focus(css("#heap"))
  while not tab.is_focused(neck) { tab.press("tab") }
}

test "a bone that's reached by the Tab key is marked and tried, after such a visit too" {
  set_time_limit(120s)
  tab = open_workshop()
  correct_the_neck(tab)
  tab_to_the_neck(tab)
  for _ in 0..2 {
    expect shown_neck(tab) == "42" and tab.name_of(css(".tried:focus-visible")) == neck
    visit_another_tab(tab)
  }
}
