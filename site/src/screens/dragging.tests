import test_tabs { BoundingBox, BrowserTab, css, open_tab, role, wait }
import ../testing/animal_7 { open_workshop, true_bones }
import ../testing/playing { click_bones, watch_the_show }
import ../testing/pointer { hung_grip, lift, point_at_middle }
import ../testing/reading { drawn_length }

with test_tabs

const long_leg = "Upper leg bone, 97 mm"

fn hung_count(tab: BrowserTab) -> Int { tab.count(css(".knot.tied")) }

test "a dragged bone is tried in the nearest place that it fits, and hangs there when it's dropped" {
  tab = open_workshop()
  lift(tab, "#heap", long_leg)
  tab.point_at(css("#chart"), 480.0, 350.0)
  expect tab.count(css(".held")) == 1 and hung_count(tab) == 0
  expect tab.count(css("#chart [data-place=upper_arm]")) == 2
  tab.point_at(css("#chart"), 150.0, 350.0)
  expect tab.count(css("#chart [data-place=upper_arm]")) == 0
  tab.pointer_up()
  expect tab.count(css("#chart [data-place=thigh]")) == 2 and hung_count(tab) == 1
  expect tab.count(css(".held")) == 0 and not tab.is_visible(long_leg)
}

test "a drag that's put back, or canceled by Escape, hangs nothing" {
  tab = open_workshop()
  box = tab.bounding_box(long_leg)
  lift(tab, "#heap", long_leg)
  tab.point_at(css("#chart"), 150.0, 350.0)
  point_at_middle(tab, "#heap", box)
  tab.pointer_up()
  expect hung_count(tab) == 0 and tab.count(css(".held")) == 0

  lift(tab, "#heap", long_leg)
  tab.point_at(css("#chart"), 150.0, 350.0)
  tab.press("escape")
  tab.pointer_up()
  expect hung_count(tab) == 0 and tab.count(css(".held, #chart [data-place]")) == 0
}

test "a hung bone can be dragged to the other leg, where it trades places, or back to the heap" {
  tab = open_workshop()
  click_bones(tab, true_bones)
  lift(tab, "#chart", hung_grip("thigh"))
  tab.point_at(css("#chart"), 520.0, 380.0)
  tab.pointer_up()
  expect drawn_length(tab, "#chart", "upper_arm", "forearm") == "97"
  expect drawn_length(tab, "#chart", "thigh", "shin") == "56" and tab.count(css(".piece")) == 32

  lift(tab, "#chart", hung_grip("skull"))
  tab.point_at(css("#heap"), 320.0, 60.0)
  tab.pointer_up()
  expect tab.is_visible("Skull, 66 mm") and tab.is_disabled("1 bone to go")
}

test "a finger can tap a bone, and a drag that the browser interrupts hangs nothing" {
  tab = open_workshop()
  tab.tap("Skull, 66 mm")
  expect hung_count(tab) == 1

  (frame, box) = (tab.bounding_box(css("#heap")), tab.bounding_box(long_leg))
  scale = 640.0 / frame.width
  tab.finger_down(
    css("#heap"),
    (box.x + box.width / 2.0 - frame.x) * scale,
    (box.y + box.height / 2.0 - frame.y) * scale,
  )
  wait(1s)
  tab.finger_move(css("#chart"), 150.0, 350.0)
  expect tab.count(css(".held")) == 1
  tab.cancel_touch()
  expect hung_count(tab) == 1 and tab.count(css(".held, #chart [data-place=thigh]")) == 0
}

// Points at a spot this far from the hip to the knee.
fn point_at_thigh(tab: BrowserTab, fraction: F64) {
  pins = tab.bounding_boxes(css("#chart .pin"))
  (hip, knee) = (pins[6], pins[7])
  (x, y) = (hip.x + fraction * (knee.x - hip.x), hip.y + fraction * (knee.y - hip.y))
  point_at_middle(tab, "#chart", BoundingBox { ..hip, x, y })
}

// The animals in these two tests have short spines, so their legs are close together.
test "a hung bone that's lifted and put down on itself stays where it is" {
  tab = open_tab("/?animal=33")
  watch_the_show(tab)
  click_bones(tab, [
    "Skull, 76 mm", "Neck, 74 mm", "Spine, 67 mm", "Tail, 78 mm", "Upper leg bone, 74 mm",
    "Lower leg bone, 42 mm", "Upper leg bone, 97 mm", "Lower leg bone, 64 mm",
  ])

  point_at_thigh(tab, 0.6)
  tab.pointer_down()
  point_at_thigh(tab, 0.8)
  expect tab.count(css(".held")) == 1
  tab.pointer_up()
  expect drawn_length(tab, "#chart", "thigh", "shin") == "97"
}

test "a bone that's dropped on a place's name hangs in that place" {
  tab = open_tab("/?animal=54")
  watch_the_show(tab)
  click_bones(tab, [
    "Skull, 76 mm", "Neck, 64 mm", "Spine, 67 mm", "Tail, 90 mm", "Upper leg bone, 56 mm",
    "Lower leg bone, 129 mm", "Upper leg bone, 129 mm", "Lower leg bone, 64 mm",
  ])

  lift(tab, "#heap", "Lower leg bone, 112 mm")
  point_at_middle(tab, "#chart", tab.bounding_box(css("#chart .tag text", text: "Forearm")))
  tab.pointer_up()
  expect tab.is_visible("Lower leg bone, 129 mm") and not tab.is_visible("Lower leg bone, 64 mm")
}

// Software that clicks for the player, such as voice control, may send no press before the click.
test "a click with no press picks a bone, even after a drag" {
  tab = open_workshop()
  lift(tab, "#heap", long_leg)
  tab.point_at(css("#chart"), 150.0, 350.0)
  tab.pointer_up()
  tab.fire_event("Skull, 66 mm", "click")
  expect hung_count(tab) == 2
}

type Ending = on_chart | on_heap | escaped
type Picking = mouse | finger | keyboard | click_alone

test "however a drag ended, every way of picking a bone works next" {
  set_time_limit(120s)
  tab = open_workshop()
  for ending in Ending.all {
    for picking in Picking.all {
      lift(tab, "#heap", "Skull, 66 mm")
      tab.point_at(css(if ending == :on_heap { "#heap" } else { "#chart" }), 320.0, 60.0)
      if ending == :escaped { tab.press("escape") }
      tab.pointer_up()
      expect tab.is_visible("Skull, 66 mm") == (ending != :on_chart)
      match picking {
        :mouse => tab.click("Skull, 76 mm")
        :finger => tab.tap("Skull, 76 mm")
        :keyboard => tab.press_in("Skull, 76 mm", "enter")
        :click_alone => tab.fire_event("Skull, 76 mm", "click")
      }

      expect not tab.is_visible("Skull, 76 mm")
      tab.click(role(:tab, "Skull"))
      tab.click("Take down")
    }
  }
}
