// The dance doesn't wait for the player to scroll, so all of it has to be in the window.
import test_tabs { BrowserTab, css, open_tab, wait }
import ../helpers { hang_all, pick_all, start_drill, true_bones, watch_to_the_end }

with test_tabs

test "the puppet's legs are in sight on a phone that's held sideways" {
  tab = open_tab("/?animal=7")
  tab.resize(667, 375)
  tab.set_frame_rate(4)
  tab.click("Raise the curtain")
  wait(2s)
  for hoof in tab.bounding_boxes(css(".hoof")) { expect hoof.y + hoof.height <= 375.0 }
}

// These run from a small phone either way up to a desktop, and lie on both sides of 760.
const widths: List<Int> = [320, 420, 568, 667, 760, 761, 932, 1280, 1920]
const heights: List<Int> = [280, 340, 420, 568, 667, 760, 1080]

// Gives the window each size in turn, expects all that matches to be in it, and returns how wide
// the first match was each time.
fn widths_in_sight(tab: BrowserTab, selector: Str) -> List<F64> {
  var seen = List<F64>()
  for width in widths {
    for height in heights {
      tab.resize(width, height)
      boxes = tab.bounding_boxes(css(selector))
      for box in boxes {
        expect 0.0 <= box.x and box.x + box.width <= F64(width)
        expect 0.0 <= box.y and box.y + box.height <= F64(height)
      }

      // Nor may a stage be made to fit by being tiny.
      expect boxes[0].width >= 0.4 * F64(width) or boxes[0].height >= 0.5 * F64(height)
      seen.push(boxes[0].width)
    }
  }

  seen
}

test "in a window of any shape, each stage is wholly in sight, and the heap's is the dance's size" {
  set_time_limit(120s)
  tab = open_tab("/?animal=7")

  // With motion, the heap would still be sliding into place as it's measured.
  tab.set_reduced_motion(true)
  tab.set_frame_rate(4)
  tab.click("Raise the curtain")
  dancing = widths_in_sight(tab, ".theater, .fuse")
  wait(13s)
  for at, width in widths_in_sight(tab, "#heap") { expect width.is_near(dancing[at], 0.1) }
  pick_all(tab, true_bones)
  tab.click("Make them dance")
  _ = widths_in_sight(tab, ".theater")
}

test "so is each stage of a drill, with its heading and its buttons" {
  set_time_limit(5m)
  tab = open_tab("/")
  tab.set_reduced_motion(true)
  tab.click("Sketchbook")
  start_drill(tab, :upper_arm, :glance)
  dancing = widths_in_sight(tab, ".theater, .fuse")
  original = watch_to_the_end(tab)
  for at, width in widths_in_sight(tab, "#heap") { expect width.is_near(dancing[at], 0.1) }
  for width in widths {
    tab.resize(width, 568)
    expect not tab.overflows_horizontally(css("#masthead")) and tab.is_visible("Stop the drill")
  }

  hang_all(tab, original)
  tab.click("Make them dance")
  _ = widths_in_sight(tab, ".theater")
}
