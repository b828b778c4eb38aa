// A link has to give a friend the heap that it gave when it was sent.
import test_tabs { open_tab }
import ../testing/playing { watch_the_show }
import ../testing/pointer { heap_camera }

with test_tabs

test "a link's bones lie where they always have, at the same scale" {
  (number, bone, placed, scale) = each(
    (7, "Neck, 42 mm", "translate(16.7 -75.8) rotate(10.5)", "0.979"),
    (10, "Tail, 181 mm", "translate(62.1 -284.1) rotate(32.6)", "1.077"),
    (64, "Tail, 181 mm", "translate(-37.0 -255.1) rotate(14.9)", "1.006"),
  )

  tab = open_tab("/?animal={number}")
  watch_the_show(tab)
  expect tab.attribute(bone, "transform") == placed
  expect heap_camera(tab).ends_with(" scale({scale})")
}
