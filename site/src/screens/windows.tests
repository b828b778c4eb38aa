// The dance doesn't wait for the player to scroll, so all of it has to be in the window.
import test_tabs { BoundingBox, BrowserTab, css, open_blank_tab, open_tab, wait }
import ../testing/animal_7 { caricature, large_copy, open_comparison, open_workshop, true_bones }
import ../testing/playing {
  click_bones, hang_figure, open_drill, play_drill_rounds, start_drill, watch_the_show,
  watch_to_the_end,
}
import ../testing/reading { marks }

with test_tabs

test "the puppet's legs are in sight on a phone that's held sideways" {
  tab = open_tab("/?animal=7")
  tab.resize(667, 375)
  tab.set_frame_rate(4)
  tab.click("Raise the curtain")
  wait(2s)
  for hoof in tab.bounding_boxes(css(".hoof")) { expect hoof.y + hoof.height <= 375.0 }
}

// These run from a small phone either way up to a desktop, and lie on both sides of 760.
const widths: List<Int> = [320, 420, 568, 667, 760, 761, 932, 1280, 1920]
const heights: List<Int> = [280, 340, 420, 568, 667, 760, 1080]

// Gives the window each size in turn, expects all that matches to be in it, and returns how wide
// the first match was each time.
fn widths_in_sight(tab: BrowserTab, selector: Str) -> List<F64> {
  var seen = List<F64>()
  for width in widths {
    for height in heights {
      tab.resize(width, height)
      boxes = tab.bounding_boxes(css(selector))
      for box in boxes {
        expect 0.0 <= box.x and box.x + box.width <= F64(width)
        expect 0.0 <= box.y and box.y + box.height <= F64(height)
      }

      // Nor may a stage be made to fit by being tiny.
      expect boxes[0].width >= 0.4 * F64(width) or boxes[0].height >= 0.5 * F64(height)
      seen.push(boxes[0].width)
    }
  }

  seen
}

fn expect_bench_in_every_window(tab: BrowserTab, dancing: [F64]) {
  for picture in ["#heap", "#chart"] {
    for at, width in widths_in_sight(tab, picture) { expect width.is_near(dancing[at], 0.1) }
  }
}

test "in a window of any shape, each stage and the chart are wholly in sight, at the dance's size" {
  set_time_limit(120s)
  tab = open_tab("/?animal=7")

  // With motion, the heap would still be sliding into place as it's measured.
  tab.set_reduced_motion(true)
  tab.set_frame_rate(4)
  tab.click("Raise the curtain")
  dancing = widths_in_sight(tab, ".theater, .fuse")
  wait(13s)
  expect_bench_in_every_window(tab, dancing)
  click_bones(tab, true_bones)
  tab.click("Make them dance")
  _ = widths_in_sight(tab, ".theater")
}

test "so is each stage of a drill, with its heading and its buttons" {
  set_time_limit(5m)
  tab = open_tab("/")
  tab.set_reduced_motion(true)
  tab.click("Sketchbook")
  start_drill(tab, :upper_arm, :glance)
  dancing = widths_in_sight(tab, ".theater, .fuse")
  original = watch_to_the_end(tab)
  expect_bench_in_every_window(tab, dancing)
  for width in widths {
    tab.resize(width, 568)
    expect not tab.overflows_horizontally(css("#masthead")) and tab.is_visible("Stop the drill")
  }

  hang_figure(tab, original)
  tab.click("Make them dance")
  _ = widths_in_sight(tab, ".theater")
}

// By then the drill is saved, so the header has lost its button for stopping.
test "the heap is where it was when a drill's sixth puppet is corrected" {
  set_time_limit(5m)
  tab = open_drill(:upper_arm)
  _ = play_drill_rounds(tab, :upper_arm, [0; 5])
  tab.click("Next animal")
  var rebuilt = watch_to_the_end(tab)
  rebuilt[4] = 0
  hang_figure(tab, rebuilt)
  before = heap_at_each_width(tab)
  tab.click("Make them dance")
  tab.click("Correct it")
  expect heap_at_each_width(tab) == before
}

fn heap_at_each_width(tab: BrowserTab) -> List<BoundingBox> {
  widths.map(width => {
    tab.resize(width, 760)
    tab.bounding_box(css("#heap"))
  })
}

fn is_on_phone_screen(tab: BrowserTab, target: Str) -> Bool {
  box = tab.bounding_box(target)
  0.0 <= box.x and box.x + box.width <= 390.0 and 0.0 <= box.y and box.y + box.height <= 800.0
}

test "a phone shows both stages and both buttons, and then the heap and the chart" {
  set_time_limit(120s)
  tab = open_blank_tab()
  tab.add_touch_screen()
  tab.resize(390, 800)
  tab.visit("/?animal=7")
  watch_the_show(tab)
  for bone in caricature { tab.tap(bone) }
  tab.tap("Make them dance")
  for target in [css("#original"), css("#yours"), "Correct it", "Next animal"] {
    expect is_on_phone_screen(tab, target)
  }

  // The player has scrolled a little, to read the report.
  tab.scroll_by(css("html"), 0.0, 200.0)
  expect not is_on_phone_screen(tab, css("#original"))
  tab.tap("Correct it")
  expect is_on_phone_screen(tab, css("#heap")) and is_on_phone_screen(tab, css("#chart"))
  tab.tap("Neck, 42 mm")
  tab.tap("Make them dance")
  expect marks(tab)[0] == "94 out of 100"
}

// A large copy has one more switch, so its controls are the first to need another row.
test "at any width, Correct it is just before the button that goes on, and is smaller" {
  set_time_limit(120s)
  tab = open_comparison(large_copy)
  for width in widths {
    tab.resize(width, 667)
    (back, onward) = (tab.bounding_box("Correct it"), tab.bounding_box("Next animal"))
    expect back.y == onward.y and 0.0 < onward.x - (back.x + back.width) < 20.0
    expect back.width < onward.width and not tab.overflows_horizontally(css("html"))
  }
}

fn expect_bench_in_sight(tab: BrowserTab, width: Int, height: Int, dancing: F64) {
  for box in tab.bounding_boxes(css("#heap, #chart")) {
    expect 0.0 <= box.x and box.x + box.width <= F64(width) and box.width.is_near(dancing, 0.1)
    expect 0.0 <= box.y and box.y + box.height <= F64(height)
  }
}

test "a narrow, upright window shows the heap and the chart together, after Correct it too" {
  set_time_limit(120s)
  (width, height) = each((720, 800), (640, 720), (744, 1080), (320, 420))
  tab = open_tab("/?animal=7")
  tab.resize(width, height)
  if each(false, true) {
    tab.click("Sketchbook")
    start_drill(tab, :neck, :glance)
  } else {
    tab.set_frame_rate(4)
    tab.click("Raise the curtain")
  }

  dancing = tab.bounding_box(css(".theater")).width
  expect width != 720 or dancing >= 330.0
  var rebuilt = watch_to_the_end(tab)
  expect_bench_in_sight(tab, width, height, dancing)
  rebuilt[1] += 1
  hang_figure(tab, rebuilt)
  tab.click("Make them dance")
  tab.click("Correct it")
  expect_bench_in_sight(tab, width, height, dancing)
}

// These leave 15 pixels for a scrollbar.
test "where both have room, they're as wide as the page allows" {
  tab = open_workshop()
  expect tab.bounding_boxes(css("#heap, #chart")).map(box => (box.x, box.y, box.width))
    == [(24.0, 68.0, 598.5), (642.5, 68.0, 598.5)]

  // In the lower of these windows, they only just fit.
  tab.resize(390, each(800, 617))
  expect tab.bounding_boxes(css("#heap, #chart")).map(box => (box.x, box.y.round(), box.width))
    == [(10.0, 52.0, 355.0), (10.0, 339.0, 355.0)]
}
