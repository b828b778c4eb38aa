// When the chart shows a bone that isn't hung, and which presses and touches hang one.
import test_tabs { BrowserTab, css, open_tab, role, wait }
import ../testing/animal_7 { caricature, open_workshop }
import ../testing/devices { Device, phone }
import ../testing/measuring { Spot }
import ../testing/playing { click_bones, watch_the_show }
import ../testing/pointer { hung_grip, lift, spot_on }
import ../testing/reading { column, current_place, drawn_length, marks }

with test_tabs

const neck = "Neck, 42 mm"

// Goes from the empty chart to correcting a puppet whose neck is 32 mm, with the neck selected.
fn correct_the_neck(tab: BrowserTab) {
  click_bones(tab, caricature)
  tab.click("Make them dance")
  tab.click("Correct it")
  tab.click(role(:tab, "Neck"))
}

// The spot that's this many pixels to the right of the middle of the heap's 42 mm neck.
fn by_the_neck(tab: BrowserTab, pixels: F64 = 0.0) -> Spot {
  spot_on(tab, neck, 24.0, 2.0) + Spot { x: pixels * 640.0 / tab.bounding_box(css("#heap")).width }
}

// Rests a finger on that neck, and then moves it to each of these offsets.
fn touch(tab: BrowserTab, time: Duration, offsets: [F64] = []) {
  spots = ([0.0] + offsets).map(pixels => by_the_neck(tab, pixels: pixels))
  tab.finger_down(css("#heap"), spots[0].x, spots[0].y)
  wait(time)
  for spot in spots[1..] { tab.finger_move(css("#heap"), spot.x, spot.y) }
}

fn point(tab: BrowserTab, pixels: F64 = 0.0) {
  spot = by_the_neck(tab, pixels: pixels)
  tab.point_at(css("#heap"), spot.x, spot.y)
}

fn point_away(tab: BrowserTab) { tab.point_at(css("h1"), 5.0, 5.0) }

// On the way back, a browser tells the element that had the focus that it has it again.
fn visit_another_tab(tab: BrowserTab) {
  has_focus = tab.count(css(":focus")) == 1
  if has_focus { tab.fire_event(css(":focus"), "blur") }
  tab.hide()
  tab.show()
  if has_focus { tab.fire_event(css(":focus"), "focus") }
}

fn shown_neck(tab: BrowserTab) -> Text { drawn_length(tab, "#chart", "neck", "skull") }

fn expect_neck_unchanged(tab: BrowserTab) {
  expect shown_neck(tab) == "32"
  wait(5s)
  expect shown_neck(tab) == "32"
  tab.click("Make them dance")
  expect marks(tab)[0] == "82 out of 100"
}

test "a touch that doesn't move hangs its bone, however long it rests" {
  set_time_limit(120s)
  tab = open_workshop(device: phone)
  correct_the_neck(tab)
  touch(tab, each(100ms, 300ms, 1500ms))
  tab.finger_up()
  tab.click("Make them dance")
  expect marks(tab)[0] == "94 out of 100" and column(tab, 4)[1] == "In proportion"
}

test "on an empty chart, a touch that doesn't move hangs its bone and no other" {
  set_time_limit(120s)
  tab = open_workshop(device: phone)
  touch(tab, each(100ms, 300ms, 1500ms))
  tab.finger_up()
  expect tab.is_disabled("7 bones to go") and not tab.is_visible(neck)
}

test "a finger that drags a bone and brings it back, or is interrupted, hangs nothing" {
  set_time_limit(120s)
  tab = open_workshop(device: phone)
  correct_the_neck(tab)
  touch(tab, 500ms, offsets: [40.0, 0.0])
  if each(false, true) { tab.cancel_touch() } else { tab.finger_up() }
  expect_neck_unchanged(tab)
}

test "a finger that swipes from a bone at once scrolls the page, and hangs and tries nothing" {
  set_time_limit(120s)
  tab = open_workshop(device: Device { ..phone, height: 640 })
  correct_the_neck(tab)
  tab.scroll_by(css("html"), 0.0, -1000.0)
  expect tab.bounding_box(css("body")).y == 0.0
  (spot, pixel) = (by_the_neck(tab), 640.0 / tab.bounding_box(css("#heap")).width)
  tab.finger_down(css("#heap"), spot.x, spot.y)
  tab.finger_move(css("#heap"), spot.x, spot.y - 80.0 * pixel)
  tab.finger_up()
  wait(1s)
  expect tab.bounding_box(css("body")).y < 0.0
  expect tab.is_visible(neck) and tab.count(css(".held, .tried, .trial")) == 0
  expect_neck_unchanged(tab)
}

test "a click on the sky, a click on a hung bone and a drag off both pictures move no bone" {
  set_time_limit(120s)
  tab = open_workshop()
  correct_the_neck(tab)
  tab.point_at(css("#heap"), 320.0, 60.0)
  tab.pointer_down()
  tab.pointer_up()
  expect shown_neck(tab) == "32" and current_place(tab) == ["Neck"]

  tab.click(hung_grip("spine"))
  expect current_place(tab) == ["Spine"]

  lift(tab, "#chart", hung_grip("skull"))
  point_away(tab)
  expect tab.count(css(".held")) == 1
  tab.pointer_up()
  expect tab.count(css(".knot.tied")) == 8 and current_place(tab) == ["Spine"]
  expect_neck_unchanged(tab)
}

test "a bone that the mouse has left isn't on the chart after a visit to another tab" {
  set_time_limit(120s)
  tab = open_workshop()
  correct_the_neck(tab)
  point(tab)
  ending = each("dropped", "escaped", "right-clicked")
  if ending == "right-clicked" {
    tab.right_click(css("#heap"))
  } else {
    tab.pointer_down()
    point(tab, pixels: 20.0)
    if ending == "escaped" { tab.press("escape") }
    tab.pointer_up()
  }

  point_away(tab)
  visit_another_tab(tab)
  expect_neck_unchanged(tab)
}

fn tab_to_the_neck(tab: BrowserTab) {
  tab.focus(css("#heap"))
  while not tab.is_focused(neck) { tab.press("tab") }
}

test "a bone that's reached by the Tab key is marked and tried, after a visit to another tab too" {
  set_time_limit(120s)
  tab = open_workshop()
  correct_the_neck(tab)
  tab_to_the_neck(tab)
  for _ in 0..2 {
    expect shown_neck(tab) == "42" and tab.name_of(css(".tried:focus-visible")) == neck
    visit_another_tab(tab)
  }
}

test "Longer shows the bone that it hung, even if the mouse is resting on another" {
  set_time_limit(120s)
  tab = open_workshop()
  correct_the_neck(tab)
  tab.hover("Neck, 56 mm")
  expect shown_neck(tab) == "56"
  tab.press_in("Longer", "enter")
  expect shown_neck(tab) == "37" and tab.count(css(".trial")) == 0
}

test "a finger that has rested is a tap just if it never strays over 10 pixels" {
  set_time_limit(5m)
  tab = open_workshop(device: phone)
  correct_the_neck(tab)
  paths: List<List<F64>> = [[], [5.0], [-9.9, 9.9], [10.5], [12.0, 0.0], [-40.0, 3.0]]
  for time in [300ms, 700ms, 5s] {
    for offsets in paths {
      touch(tab, time, offsets: offsets)
      tab.finger_up()
      is_tap = offsets.all(pixels => pixels.abs() <= 10.0)
      expect tab.is_visible(neck) != is_tap and tab.is_visible("Neck, 32 mm") == is_tap
      expect shown_neck(tab) == if is_tap { "42" } else { "32" }
      if is_tap { tab.press_in("Neck, 32 mm", "enter") }
      wait(1s)
    }
  }
}

table Gesture       | is_touch: Bool | hangs: Bool {
  point             | false          | false
  point_and_scroll  | false          | false
  drag_and_put_back | false          | false
  drag_and_escape   | false          | false
  right_click       | false          | false
  double_click      | false          | true
  tab_key           | false          | false
  another_tab       | false          | false
  double_tap        | true           | true
  slow_tap          | true           | true
  stray_a_little    | true           | false
  interrupted_touch | true           | false
}

// What the player has done, as they'd tell it.
data Player { hung: Text, pointing_at: Text? = none, tabbed_to: Text? = none }

// Each gesture is made on the first neck in the heap.
fn make(tab: BrowserTab, gesture: Gesture, edit player: Player) {
  name = tab.name_of(css(".piece:nth-child(1 of .fits)"))
  length = name.words().list()[1]
  spot = spot_on(tab, name, 0.58 * (length.to_float() else panic("it has a length")), 2.0)
  if gesture.is_touch {
    tab.finger_down(css("#heap"), spot.x, spot.y)
    if gesture != :double_tap { wait(500ms) }
  } else if gesture is not :tab_key | :another_tab {
    tab.point_at(css("#heap"), spot.x, spot.y)
    player.pointing_at = if gesture == :point { name } else { none }
  }

  match gesture {
    :point => {}
    :point_and_scroll => tab.scroll_by(css("#heap"), 0.0, 300.0)
    :drag_and_put_back => {
      tab.pointer_down()
      tab.point_at(css("#heap"), spot.x + 20.0, spot.y)
      tab.pointer_up()
    }
    :drag_and_escape => {
      tab.pointer_down()
      tab.point_at(css("#chart"), 400.0, 200.0)
      tab.press("escape")
      tab.point_at(css("#chart"), 410.0, 200.0)
      expect tab.count(css(".trial")) == 0
      tab.pointer_up()
    }
    :right_click => tab.right_click(css("#heap"))
    :double_click => tab.double_click(css("#heap"))
    :tab_key => {
      tab.focus(css("#heap"))
      tab.press("tab")
    }
    :another_tab => visit_another_tab(tab)
    :double_tap => {
      tab.finger_up()
      tab.finger_down(css("#heap"), spot.x, spot.y)
      tab.finger_up()
    }
    :slow_tap => tab.finger_up()
    :stray_a_little => {
      tab.finger_move(css("#heap"), spot.x + 24.0, spot.y)
      tab.finger_up()
    }
    :interrupted_touch => tab.cancel_touch()
  }

  if gesture is :drag_and_put_back | :right_click | :double_click { point_away(tab) }
  if gesture.hangs { player.hung = length }
  if gesture is not :point | :point_and_scroll | :another_tab {
    player.tabbed_to = if gesture == :tab_key { name } else { none }
  }
}

// A list in which each gesture is somewhere followed by each.
fn every_pair() -> List<Gesture> {
  var gestures = List<Gesture>()
  for at, first in Gesture.all {
    gestures.push(first)
    for second in Gesture.all[at + 1..] { gestures.extend([first, second]) }
  }

  gestures + [gestures[0]]
}

test "after any two gestures, the chart shows what's hung, or the one bone that the player is on" {
  set_time_limit(10m)
  tab = open_workshop()
  tab.resize(390, 640)
  correct_the_neck(tab)
  var player = Player { hung: "32" }
  for gesture in every_pair() {
    make(tab, gesture, edit player)
    wait(1s)
    expect current_place(tab) == ["Neck"]
    if tab.count(css(".trial")) == 0 {
      expect gesture is not :point | :tab_key and shown_neck(tab) == player.hung
      expect tab.count(css(".tried")) == 0
    } else {
      marked = tab.name_of(css(".tried"))
      expect marked == player.pointing_at or marked == player.tabbed_to
      expect marked == "Neck, {shown_neck(tab)} mm"
    }
  }
}

// The spine's grip gets the pointer at both sizes of window, so it hears of no leaving.
test "a bone that moves from under a resting pointer is no longer tried" {
  tab = open_tab("/?animal=64")
  watch_the_show(tab)
  middle = spot_on(tab, "Tail, 181 mm", 90.5, -10.9)
  tab.point_at(css("#heap"), middle.x, middle.y)
  wait(1s)
  expect tab.name_of(css(".tried")) == "Tail, 181 mm"
  tab.resize(1400, 800)
  wait(1s)
  expect tab.name_of(css(".piece:hover")) == "Spine, 155 mm" and tab.count(css(".trial")) == 0
}
