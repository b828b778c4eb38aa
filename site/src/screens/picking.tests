// Which bone of the heap the pointer or a finger takes.
import test_tabs { BrowserTab, css, open_tab, role, wait }
import ../rules/anatomy { Place }
import ../testing/devices { laptop, open_on, phone }
import ../testing/measuring { Spot, follow, lines_drawn, reaches, transformed }
import ../testing/playing { first_piece, start_drill, watch_the_show, watch_to_the_end }
import ../testing/pointer { heap_camera, spot_on }
import ../testing/reading { current_place, marks }

with test_tabs

// Both of these are exact but for the tail, which should be 181 mm.
const animal_64: List<Text> = [
  "Skull, 76 mm", "Neck, 149 mm", "Spine, 117 mm", "Tail, 157 mm", "Upper leg bone, 37 mm",
  "Lower leg bone, 56 mm", "Upper leg bone, 74 mm", "Lower leg bone, 64 mm",
]

const animal_10: List<Text> = [
  "Skull, 43 mm", "Neck, 74 mm", "Spine, 155 mm", "Tail, 157 mm", "Upper leg bone, 74 mm",
  "Lower leg bone, 64 mm", "Upper leg bone, 74 mm", "Lower leg bone, 42 mm",
]

test "a click or a tap on the middle of a long tail hangs that tail" {
  set_time_limit(120s)
  ((number, bones), is_phone) = (each((64, animal_64), (10, animal_10)), each(false, true))
  tab = open_on(if is_phone { phone } else { laptop }, "/?animal={number}")
  watch_the_show(tab)
  for bone in bones { tab.press_in(first_piece(bone), "enter") }
  tab.click("Make them dance")
  tab.click("Correct it")
  tab.click(role(:tab, "Tail"))

  // A tail arches by 6% of its length.
  middle = spot_on(tab, "Tail, 181 mm", 90.5, -10.9)
  if is_phone {
    tab.finger_down(css("#heap"), middle.x, middle.y)
    tab.finger_up()
  } else {
    tab.point_at(css("#heap"), middle.x, middle.y)
    tab.pointer_down()
    tab.pointer_up()
  }

  expect current_place(tab) == ["Tail"]
  tab.click("Make them dance")
  expect marks(tab) == ["100 out of 100", "Just right", "Faithful"]
  expect tab.has_text(css(".report"), "Your first puppet scored 94.")
}

test "a double click on a long tail doesn't go on to hang the spine whose grip lies over it" {
  tab = open_tab("/?animal=64")
  watch_the_show(tab)
  middle = spot_on(tab, "Tail, 181 mm", 90.5, -10.9)
  tab.point_at(css("#heap"), middle.x, middle.y)
  tab.double_click(css("#heap"))
  expect tab.is_disabled("7 bones to go") and not tab.is_visible("Tail, 181 mm")
}

test "a click just below a long tail, where nothing is drawn, goes to the grip that's there" {
  set_time_limit(120s)
  tab = open_tab("/?animal=64")
  watch_the_show(tab)
  expect not is_drawn_by(read_heap(tab), Spot { x: 373.0, y: 225.0 }, 1.0)
  tab.point_at(css("#heap"), 373.0, 225.0)
  tab.pointer_down()
  tab.pointer_up()
  expect tab.is_disabled("7 bones to go") and not tab.is_visible("Tail, 181 mm")
  expect current_place(tab) == ["Upper arm"]
}

// A bone of the heap as the markup has it, in the picture's coordinates.
data Drawn { placed: Text, grip_path: Text, grip: List<Spot>, lines: List<List<Spot>> }

fn read_heap(tab: BrowserTab) -> List<Drawn> {
  camera = heap_camera(tab)
  List.filled_by(tab.count(css(".piece")), at => {
    piece = ".piece:nth-child({at + 1})"
    placed = tab.attribute(css(piece), "transform") else panic("it isn't placed")
    grip_path = tab.attribute(css("{piece} .grip"), "d") else panic("it has no grip")
    Drawn {
      placed,
      grip_path,
      grip: transformed(follow(grip_path), "{camera} {placed}"),
      lines: lines_drawn(tab, piece).map(line => transformed(line, camera)),
    }
  })
}

// Spots where this bone is the top one that's drawn, of the kinds that could go to another: under
// a higher bone's grip, over a lower bone, and outside its own grip. The margin is half a rib.
fn contested_spots(heap: [Drawn], at: Int) -> List<Spot> {
  (below, above) = (heap[..at], heap[at + 1..])
  spots = heap[at].lines.flat_map(line => line.chunks(9).map(chunk => chunk[0]))
  [
    spots.filter(spot => above.any(other => reaches(other.grip, spot, 0.0))),
    spots.filter(spot => is_drawn_by(below, spot, 0.0)),
    spots.filter(spot => not reaches(heap[at].grip, spot, 0.0)),
  ].filter_map(kind => kind.first_where(spot => not is_drawn_by(above, spot, 3.5)))
}

fn is_drawn_by(bones: [Drawn], spot: Spot, margin: F64) -> Bool {
  bones.any(bone => {
    reaches(bone.grip, spot, 25.0) and bone.lines.any(line => reaches(line, spot, margin))
  })
}

fn expect_mouse_takes(tab: BrowserTab, bone: Drawn, spot: Spot) {
  // A grip's outline follows from its bone's shape and length.
  tab.point_at(css("#heap"), spot.x, spot.y)
  expect tab.attribute(css(".trial .grip"), "d") == bone.grip_path
  tab.pointer_down()
  tab.point_at(css("#heap"), 320.0, 20.0)
  expect tab.attribute(css(".lifted"), "transform") == bone.placed
  tab.pointer_up()
  tab.point_at(css("#heap"), spot.x, spot.y)
  tab.pointer_down()
  tab.pointer_up()
}

fn expect_finger_takes(tab: BrowserTab, bone: Drawn, spot: Spot, slides: Bool) {
  tab.finger_down(css("#heap"), spot.x, spot.y)
  wait(500ms)
  expect tab.attribute(css(".lifted"), "transform") == bone.placed
  tab.cancel_touch()
  tab.finger_down(css("#heap"), spot.x, spot.y)

  // That's 9 pixels, which is still a tap.
  if slides { tab.finger_move(css("#heap"), spot.x, spot.y + 16.0) }
  tab.finger_up()
}

// The animals have long tails or large skulls, which reach furthest from their grips.
test "pointing, clicking, tapping and dragging all take the top bone that's drawn there" {
  set_time_limit(10m)
  (number, drilled, is_phone) = each<(Int, Place?, Bool)>(
    (64, none, false),
    (6, none, true),
    (7, :skull, false),
    (7, :tail, true),
  )

  tab = open_on(if is_phone { phone } else { laptop }, "/?animal={number}")
  if drilled is some(place) {
    tab.click("Sketchbook")
    start_drill(tab, place, :glance)
    _ = watch_to_the_end(tab)
  } else {
    watch_the_show(tab)
  }

  heap = read_heap(tab)
  var tried = 0
  for at, bone in heap {
    for spot in contested_spots(heap, at) {
      if is_phone {
        expect_finger_takes(tab, bone, spot, tried % 2 == 1)
      } else {
        expect_mouse_takes(tab, bone, spot)
      }

      expect tab.count(css(".piece[transform='{bone.placed}']")) == 0
      tab.press_in(css("[role=tab]:has(.tied)"), "enter")
      tab.press_in("Take down", "enter")
      wait(1s)
      tried += 1
    }
  }

  expect tried >= 20
}
