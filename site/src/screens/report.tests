import test_tabs { css, open_tab }
import ../testing/animal_7 { caricature, large_copy, open_comparison, open_workshop, true_bones }
import ../testing/playing { click_bones, watch_the_show }
import ../testing/pointer { point_at_middle }
import ../testing/reading { column, marks }

with test_tabs

test "the true bones get full marks" {
  tab = open_comparison(true_bones)
  expect tab.texts(css(".report h2")) == ["Bone for bone, that's the animal."]
  expect marks(tab) == ["100 out of 100", "Just right", "Faithful"]
  expect column(tab, 4) == List.filled(8, "In proportion")
}

test "a large copy is wrong only in size" {
  tab = open_comparison(large_copy)
  expect tab.texts(css(".report h2")) == ["The very same animal, at another size."]
  expect marks(tab) == ["100 out of 100", "15% too large", "Faithful"]
  expect column(tab, 4) == List.filled(8, "In proportion")
}

// Three steps are added to the animal's eleven steps of oddness, and each costs six points.
test "a shorter neck and a longer shin are a caricature" {
  tab = open_comparison(caricature)
  expect tab.texts(css(".report h2")) == ["You made a caricature of it."]
  expect marks(tab) == ["82 out of 100", "Just right", "Caricature"]
  expect tab.has_text(css(".marks"), "Its odd features came out 27% odder.")
  expect tab.attribute(css(".report .dial span"), "style") == "left: 77%;"
  expect tab.texts(css(".remarks li")) == [
    "Its neck was short, and you made it shorter still.",
    "Its thigh was long, and you kept it so.",
    "Its shin was long, and you made it longer still.",
  ]

  expect column(tab, 1) == [
    "Skull",
    "Neck unusually short",
    "Spine",
    "Tail",
    "Upper arm",
    "Forearm",
    "Thigh unusually long",
    "Shin unusually long",
  ]
  expect column(tab, 2) == [66, 42, 117, 90, 56, 56, 97, 112].map(length => "{length} mm")
  expect column(tab, 3) == [66, 32, 117, 90, 56, 56, 97, 129].map(length => "{length} mm")
  expect tab.texts(css(".slip.short")) == ["24% too short"] and column(tab, 4)[1] == "24% too short"
  expect tab.texts(css(".slip.long")) == ["15% too long"] and column(tab, 4)[7] == "15% too long"
  expect tab.attribute(css(".slip.short .track span"), "style") == "width: 25%;"
}

test "the table sorts by the errors, then the other way, and then goes back to its first order" {
  set_time_limit(120s)
  tab = open_comparison(caricature)
  for order in [
    "Neck, Skull, Spine, Tail, Upper arm, Forearm, Thigh, Shin",
    "Shin, Skull, Spine, Tail, Upper arm, Forearm, Thigh, Neck",
    "Skull, Neck, Spine, Tail, Upper arm, Forearm, Thigh, Shin",
  ] {
    tab.click("With size set aside")
    expect column(tab, 1).map(cell => cell.cut_text(" unusually").0).join(", ") == order
  }
}

// The neck and the thigh are the original's own, but the rest have shrunk by a step.
const true_among_small: List<Text> = [
  "Skull, 57 mm", "Neck, 42 mm", "Spine, 102 mm", "Tail, 78 mm", "Upper leg bone, 48 mm",
  "Lower leg bone, 48 mm", "Upper leg bone, 97 mm", "Lower leg bone, 97 mm",
]

test "right bones among small ones are out of proportion" {
  tab = open_comparison(true_among_small)
  expect marks(tab) == ["88 out of 100", "13% too small", "Both ways"]
  expect tab.texts(css(".slip.long")) == ["15% too long", "15% too long"]
}

test "a bone that's the original's own isn't said to have been made longer" {
  tab = open_comparison(true_among_small)
  expect column(tab, 2)[6] == "97 mm" and column(tab, 3)[6] == "97 mm"
  expect tab.texts(css(".remarks li")) == [
    "Its neck was short, and for your puppet's size you made it more ordinary.",
    "Its thigh was long, and for your puppet's size you made it longer still.",
    "Its shin was long, and for your puppet's size you kept it so.",
  ]
}

// The tail is 3 steps further from ordinary and the forearm 1. The thigh has come back by 5, of
// which only the 3 as far as ordinary count. With the upper arm's 2, that's 11 steps of error.
test "a pull past ordinary costs all of its points, but counts for character only as far as that" {
  tab = open_tab("/?animal=300")
  watch_the_show(tab)
  click_bones(tab, [
    "Skull, 76 mm", "Neck, 74 mm", "Spine, 155 mm", "Tail, 208 mm", "Upper leg bone, 42 mm",
    "Lower leg bone, 129 mm", "Upper leg bone, 85 mm", "Lower leg bone, 56 mm",
  ])

  tab.click("Make them dance")
  expect marks(tab) == ["34 out of 100", "Just right", "Caricature"]
  expect tab.has_text(css(".marks"), "Its odd features came out 10% odder.")
  expect tab.texts(css(".remarks li")) == [
    "Its tail was long, and you made it longer still.",
    "Its forearm was long, and you made it longer still.",
    "Its thigh was short, and you made it more ordinary.",
  ]
}

// The heap has two upper leg bones of 85 mm. That's a step short for the thigh, as is the shin.
test "it makes no difference which of two equal bones is used" {
  set_time_limit(120s)
  which = each(0, 1)
  tab = open_workshop()
  click_bones(tab, true_bones[..6])
  twins = tab.bounding_boxes("Upper leg bone, 85 mm")
  expect twins.size == 2
  point_at_middle(tab, "#heap", twins[which])
  tab.pointer_down()
  tab.pointer_up()
  expect tab.bounding_boxes("Upper leg bone, 85 mm") == [twins[1 - which]]

  tab.click("Lower leg bone, 97 mm")
  tab.click("Make them dance")
  expect marks(tab) == ["88 out of 100", "Just right", "Toned down"]
  expect tab.has_text(css(".marks"), "Its odd features kept 82% of their oddness.")
}
