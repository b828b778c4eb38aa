// Which bone of the heap the pointer or a finger takes.
import test_tabs { BrowserTab, css, open_blank_tab, role }
import ../helpers { current_place, first_piece, marks, spot_on, watch_the_show }

with test_tabs

// Both of these are exact but for the tail, which should be 181 mm.
const animal_64: List<Text> = [
  "Skull, 76 mm", "Neck, 149 mm", "Spine, 117 mm", "Tail, 157 mm", "Upper leg bone, 37 mm",
  "Lower leg bone, 56 mm", "Upper leg bone, 74 mm", "Lower leg bone, 64 mm",
]

const animal_10: List<Text> = [
  "Skull, 43 mm", "Neck, 74 mm", "Spine, 155 mm", "Tail, 157 mm", "Upper leg bone, 74 mm",
  "Lower leg bone, 64 mm", "Upper leg bone, 74 mm", "Lower leg bone, 42 mm",
]

fn open_screen(is_phone: Bool, address: Str) -> BrowserTab {
  tab = open_blank_tab()
  if is_phone {
    tab.add_touch_screen()
    tab.resize(390, 800)
  }

  tab.visit(address)
  tab
}

test "a click or a tap on the middle of a long tail hangs that tail" {
  set_time_limit(120s)
  ((number, bones), is_phone) = (each((64, animal_64), (10, animal_10)), each(false, true))
  tab = open_screen(is_phone, "/?animal={number}")
  watch_the_show(tab)
  for bone in bones { tab.press_in(first_piece(bone), "enter") }
  tab.click("Make them dance")
  tab.click("Correct it")
  tab.click(role(:tab, "Tail"))

  // A tail arches by 6% of its length.
  middle = spot_on(tab, "Tail, 181 mm", 90.5, -10.9)
  if is_phone {
    tab.finger_down(css("#heap"), middle.x, middle.y)
    tab.finger_up()
  } else {
    tab.point_at(css("#heap"), middle.x, middle.y)
    tab.pointer_down()
    tab.pointer_up()
  }

  expect current_place(tab) == ["Tail"]
  tab.click("Make them dance")
  expect marks(tab) == ["100 out of 100", "Just right", "Faithful"]
  expect tab.has_text(css(".report"), "Your first puppet scored 94.")
}
