import test_tabs { css, role, wait }
import ../testing/animal_7 { open_workshop, true_bones }
import ../testing/playing { click_bones }
import ../testing/reading { current_place, drawn_length }

with test_tabs

test "the chart starts empty, and only the bones that fit the current place are lit" {
  tab = open_workshop()
  expect tab.count(css("#chart .gap")) == 8 and tab.count(css("#chart [data-place]")) == 0
  expect tab.count(css(".piece.fits")) == 5 and tab.count(css(".fits[aria-label^=Skull]")) == 5
  tab.click(role(:tab, "Thigh"))
  expect tab.count(css(".piece.fits")) == 10 and tab.count(css(".fits[aria-label^=Upper]")) == 10
  expect tab.has_text(css(".advice"), "Which thigh was it?")
}

test "each bone that's picked leaves the heap, and hangs at its own length" {
  tab = open_workshop()
  tab.click("Skull, 66 mm")
  expect current_place(tab) == ["Neck"] and not tab.is_visible("Skull, 66 mm")
  click_bones(tab, true_bones[1..])
  expect tab.count(css(".piece")) == 32 and tab.count(css("#chart .gap")) == 0
  expect tab.count(css(".knot.tied")) == 8
  expect drawn_length(tab, "#chart", "neck", "skull") == "42"
  expect drawn_length(tab, "#chart", "spine", "neck") == "117"
  expect drawn_length(tab, "#chart", "upper_arm", "forearm") == "56"
  expect drawn_length(tab, "#chart", "thigh", "shin") == "97"
}

test "a bone of another shape goes to its own place, and sends back the one that was there" {
  tab = open_workshop()
  tab.click("Neck, 42 mm")
  tab.click("Neck, 56 mm")
  expect tab.is_visible("Neck, 42 mm") and not tab.is_visible("Neck, 56 mm")
  expect current_place(tab) == ["Neck"] and tab.count(css("#chart .gap")) == 7
}

test "Shorter and Longer go through the heap's lengths, and stop at the ends" {
  tab = open_workshop()
  expect tab.is_disabled("Shorter") and tab.is_disabled("Longer") and tab.is_disabled("Take down")
  click_bones(tab, ["Skull, 66 mm", "Neck, 42 mm"])
  tab.click(css("#chart .tag", text: "Neck"))
  tab.click("Longer")
  expect drawn_length(tab, "#chart", "neck", "skull") == "49"
  tab.click("Longer")
  expect drawn_length(tab, "#chart", "neck", "skull") == "56" and tab.is_disabled("Longer")
  for _ in 0..4 { tab.click("Shorter") }
  expect drawn_length(tab, "#chart", "neck", "skull") == "32" and tab.is_disabled("Shorter")
  tab.click("Take down")
  expect tab.count(css(".piece[aria-label^=Neck]")) == 5 and current_place(tab) == ["Neck"]
}

test "pointing at a bone tries it on the chart, without taking it" {
  tab = open_workshop()
  tab.click("Skull, 66 mm")
  tab.hover("Neck, 56 mm")
  expect drawn_length(tab, "#chart", "neck", "skull") == "56" and tab.count(css(".piece")) == 39
  tab.hover(role(:tab, "Tail"))
  expect tab.count(css("#chart [data-place=neck]")) == 0
}

test "the whole chart can be filled from the keyboard" {
  tab = open_workshop()
  for _ in 0..8 {
    tab.press("tab")
    tab.press("enter")
  }

  expect tab.count(css(".knot.tied")) == 8
}

test "Space hangs a bone without scrolling, and a screen reader hears of hanging and taking down" {
  set_time_limit(120s)
  tab = open_workshop()
  tab.resize(720, 800)
  page = tab.bounding_box(css("body"))
  expect page.height > 800.0
  while not tab.is_focused("Skull, 66 mm") { tab.press("tab") }
  tab.press("space")
  wait(1s)
  expect not tab.is_visible("Skull, 66 mm") and tab.is_disabled("7 bones to go")
  expect tab.bounding_box(css("body")).y == page.y
  expect tab.texts(css(".bench [role=status]"))
    == ["Skull hung. Which neck was it? Pick a lit bone, or drag one to the chart."]

  tab.click(role(:tab, "Skull"))
  tab.click("Take down")
  expect tab.texts(css(".bench [role=status]"))
    == ["Skull taken down. Which skull was it? Pick a lit bone, or drag one to the chart."]
}
