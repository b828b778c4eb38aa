// The dance doesn't wait for the player to scroll, so all of it has to be in the window.
import test_tabs { BrowserTab, css, wait }
import ../testing/animal_7 { caricature, large_copy, open_comparison, open_workshop, true_bones }
import ../testing/devices { Device, heights, is_in_sight, open_on, phone, widths }
import ../testing/playing {
  click_bones, hang_figure, start_drill, watch_the_show, watch_to_the_end,
}
import ../testing/reading { marks }

with test_tabs

test "the puppet's legs are in sight on a phone that's held sideways" {
  tab = open_on(Device { width: 667, height: 375 }, "/?animal=7")
  tab.set_frame_rate(4)
  tab.click("Raise the curtain")
  wait(2s)
  for hoof in tab.bounding_boxes(css(".hoof")) { expect hoof.y + hoof.height <= 375.0 }
}

// Expects all that matches to be in the window, and returns how wide the first match is.
fn width_in_sight(tab: BrowserTab, selector: Str, device: Device) -> F64 {
  expect is_in_sight(tab, css(selector), device)

  // Nor may a stage be made to fit by being tiny.
  first = tab.bounding_boxes(css(selector))[0]
  expect first.width >= 0.4 * F64(device.width) or first.height >= 0.5 * F64(device.height)
  first.width
}

// The same, with the window at each size in turn.
fn width_in_every_window(tab: BrowserTab, selector: Str) -> List<F64> {
  widths.flat_map(width => heights.map(height => {
    tab.resize(width, height)
    width_in_sight(tab, selector, Device { width, height })
  }))
}

fn expect_bench_in_every_window(tab: BrowserTab, dancing: [F64]) {
  for picture in ["#heap", "#chart"] {
    for at, width in width_in_every_window(tab, picture) { expect width.is_near(dancing[at], 0.1) }
  }
}

test "in a window of any shape, each stage and the chart are wholly in sight, at the dance's size" {
  set_time_limit(120s)

  // With motion, the heap would still be sliding into place as it's measured.
  tab = open_on(Device { reduces_motion: true }, "/?animal=7")
  tab.set_frame_rate(4)
  tab.click("Raise the curtain")
  dancing = width_in_every_window(tab, ".theater, .fuse")
  wait(13s)
  expect_bench_in_every_window(tab, dancing)
  click_bones(tab, true_bones)
  tab.click("Make them dance")
  _ = width_in_every_window(tab, ".theater")
}

test "in a window of any shape, a drill's stages are in sight, and its heading and buttons fit" {
  set_time_limit(5m)
  tab = open_on(Device { reduces_motion: true }, "/")
  tab.click("Sketchbook")
  start_drill(tab, :upper_arm, :glance)
  dancing = width_in_every_window(tab, ".theater, .fuse")
  original = watch_to_the_end(tab)
  expect_bench_in_every_window(tab, dancing)
  for width in widths {
    tab.resize(width, 568)
    expect not tab.overflows_horizontally(css("#masthead")) and tab.is_visible("Stop the drill")
  }

  hang_figure(tab, original)
  tab.click("Make them dance")
  _ = width_in_every_window(tab, ".theater")
}

test "every screen fits a phone, and each dance is brought into view" {
  set_time_limit(120s)
  small = Device { width: 360, height: 700 }
  tab = open_on(small, "/?animal=7")
  expect not tab.overflows_horizontally(css("html"))
  watch_the_show(tab)
  expect not tab.overflows_horizontally(css("html"))
  click_bones(tab, caricature)
  tab.click("Make them dance")
  expect not tab.overflows_horizontally(css("html")) and is_in_sight(tab, css("h1"), small)
  expect tab.bounding_box(css("#yours")).y == tab.bounding_box(css("#original")).y
  tab.click("Sketchbook")
  expect not tab.overflows_horizontally(css(".sketchbook"))
  tab.click("Close")
  tab.click("Glance · 4 s")
  tab.click("Next animal")
  expect is_in_sight(tab, css(".theater"), small)
}

test "a phone shows both stages and both buttons, and then the heap and the chart" {
  set_time_limit(120s)
  tab = open_workshop(device: phone)
  for bone in caricature { tab.tap(bone) }
  tab.tap("Make them dance")
  for target in [css("#original"), css("#yours"), "Correct it", "Next animal"] {
    expect is_in_sight(tab, target, phone)
  }

  // The player has scrolled a little, to read the report.
  tab.scroll_by(css("html"), 0.0, 200.0)
  expect not is_in_sight(tab, css("#original"), phone)
  tab.tap("Correct it")
  expect is_in_sight(tab, css("#heap"), phone) and is_in_sight(tab, css("#chart"), phone)
  tab.tap("Neck, 42 mm")
  tab.tap("Make them dance")
  expect marks(tab)[0] == "94 out of 100"
}

// A large copy has one more switch, so its controls are the first to need another row.
test "at any width, Correct it is just before the button that goes on, and is smaller" {
  set_time_limit(120s)
  tab = open_comparison(large_copy)
  for width in widths {
    tab.resize(width, 667)
    (back, onward) = (tab.bounding_box("Correct it"), tab.bounding_box("Next animal"))
    expect back.y == onward.y and 0.0 < onward.x - (back.x + back.width) < 20.0
    expect back.width < onward.width and not tab.overflows_horizontally(css("html"))
  }
}

test "a narrow, upright window shows the heap and the chart together, after Correct it too" {
  set_time_limit(120s)
  (width, height) = each((720, 800), (640, 720), (744, 1080), (320, 420))
  narrow = Device { width, height }
  tab = open_on(narrow, "/?animal=7")
  if each(false, true) {
    tab.click("Sketchbook")
    start_drill(tab, :neck, :glance)
  } else {
    tab.set_frame_rate(4)
    tab.click("Raise the curtain")
  }

  dancing = tab.bounding_box(css(".theater")).width
  expect width != 720 or dancing >= 330.0
  var rebuilt = watch_to_the_end(tab)
  for picture in ["#heap", "#chart"] {
    expect width_in_sight(tab, picture, narrow).is_near(dancing, 0.1)
  }

  rebuilt[1] += 1
  hang_figure(tab, rebuilt)
  tab.click("Make them dance")
  tab.click("Correct it")
  for picture in ["#heap", "#chart"] {
    expect width_in_sight(tab, picture, narrow).is_near(dancing, 0.1)
  }
}

// These leave 15 pixels for a scrollbar.
test "where the heap and the chart both have room, they're as wide as the page allows" {
  tab = open_workshop()
  expect tab.bounding_boxes(css("#heap, #chart")).map(box => (box.x, box.y, box.width))
    == [(24.0, 68.0, 598.5), (642.5, 68.0, 598.5)]

  // In the lower of these windows, they only just fit.
  tab.resize(390, each(800, 617))
  expect tab.bounding_boxes(css("#heap, #chart")).map(box => (box.x, box.y.round(), box.width))
    == [(10.0, 52.0, 355.0), (10.0, 339.0, 355.0)]
}
