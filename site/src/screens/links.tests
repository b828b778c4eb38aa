// A link to an animal, which has to give a friend the heap that it gave when it was sent.
import test_tabs { css, open_tab, role, wait }
import ../testing/animal_7 { open_comparison, true_bones }
import ../testing/playing { watch_the_show }
import ../testing/pointer { heap_camera }

with test_tabs

test "a link names the animal, whose own bones are among the forty in the heap" {
  tab = open_tab("/?animal=7")
  tab.set_frame_rate(5)
  tab.click("Raise the curtain")
  expect tab.is_visible("The Moorland Plodinger")
  wait(13s)
  expect tab.count(css(".piece")) == 40
  expect tab.count(css("[aria-label='Neck, 42 mm']")) == 1
  expect tab.count(css("[aria-label='Lower leg bone, 112 mm']")) == 1
}

test "a link with a bad number says so, and still gives a game" {
  tab = open_tab("/?animal={each("0", "1000000", "yak")}")
  expect tab.is_visible("There's no animal with your link's number, so you'll get another.")
  tab.click("Raise the curtain")
  expect tab.is_visible(role(:timer)) and tab.is_disabled("Sketchbook")
}

test "a link's bones lie where they always have, at the same scale" {
  (number, bone, placed, scale) = each(
    (7, "Neck, 42 mm", "translate(16.7 -75.8) rotate(10.5)", "0.979"),
    (10, "Tail, 181 mm", "translate(62.1 -284.1) rotate(32.6)", "1.077"),
    (64, "Tail, 181 mm", "translate(-37.0 -255.1) rotate(14.9)", "1.006"),
  )

  tab = open_tab("/?animal={number}")
  watch_the_show(tab)
  expect tab.attribute(bone, "transform") == placed
  expect heap_camera(tab).ends_with(" scale({scale})")
}

test "the copied link brings a friend the same animal" {
  tab = open_comparison(true_bones)
  tab.click("Copy a link to this animal")
  link = tab.copied() else panic("nothing was copied")
  expect link.starts_with("http") and link.ends_with("/?animal=7")
  expect open_tab("/?animal=7", browser: "friend")
    .is_visible("Your link has brought you animal no. 7.")
}
