import test_tabs { BrowserTab, css, role, wait }
import ../testing/animal_7 { caricature, large_copy, open_comparison, open_workshop, true_bones }
import ../testing/playing { click_bones }
import ../testing/reading { drawn_length, transform_of }

with test_tabs

fn angle(tab: BrowserTab, within: Str, place: Str) -> Text {
  transform_of(tab, within, place).cut_text("rotate").1 else panic("it isn't turned")
}

test "the puppets can't dance until every place is filled" {
  tab = open_workshop()
  click_bones(tab, true_bones[..7])
  expect tab.is_disabled("1 bone to go")
  tab.click(true_bones[7])
  expect tab.is_enabled("Make them dance")
  tab.click("Take down")
  expect tab.is_disabled("1 bone to go")
}

test "each puppet has its own lengths, and both do the same dance" {
  tab = open_comparison(caricature)
  var shins = Set<Text>()
  for _ in 0..8 {
    wait(750ms)
    expect drawn_length(tab, "#original", "neck", "skull") == "42"
    expect drawn_length(tab, "#yours", "neck", "skull") == "32"
    for place in ["neck", "tail", "forearm", "shin"] {
      expect angle(tab, "#yours", place) == angle(tab, "#original", place)
    }

    shins.add(angle(tab, "#yours", "shin"))
  }

  expect shins.size > 3
}

test "the bones that slipped are tinted, and only on the player's puppet" {
  tab = open_comparison(caricature)
  expect tab.count(css("#yours .short [data-place]")) == 1
  expect tab.count(css("#yours .short [data-place=neck]")) == 1
  expect tab.count(css("#yours .long [data-place]")) == 2
  expect tab.count(css("#yours .long [data-place=shin]")) == 2
  expect tab.count(css("#original .long, #original .short")) == 0
}

test "a large copy lies exactly on the tracing once the sizes are matched" {
  tab = open_comparison(large_copy)
  tab.click("Trace the original")
  expect drawn_length(tab, "#yours .marionette", "spine", "neck") == "135"
  expect drawn_length(tab, "#yours .tracing", "spine", "neck") == "117"
  tab.click("Match the sizes")
  for place in ["skull", "tail", "shin"] {
    expect transform_of(tab, "#yours .marionette", place)
      == transform_of(tab, "#yours .tracing", place)
  }
}

test "Pause holds the dance, and the next animal dances anyway, over a fresh chart" {
  tab = open_comparison(true_bones)
  tab.click("Pause")
  held = transform_of(tab, "#yours", "shin")
  wait(1250ms)
  expect transform_of(tab, "#yours", "shin") == held

  tab.click("Next animal")
  expect tab.is_visible(role(:timer)) and not tab.address().contains("animal")
  expect not tab.is_visible("The Moorland Plodinger")
  wait(9s)
  expect tab.is_disabled("8 bones to go") and tab.count(css(".piece")) == 40
  expect tab.count(css(".fits[aria-label^=Skull]")) == 5
}

test "the next animal dances for the time that's chosen after a round" {
  tab = open_comparison(true_bones)
  tab.click("Study · 16 s")
  tab.click("Next animal")
  expect tab.is_visible(role(:timer, "16 s left"))
}

test "a double click on Make them dance doesn't skip the comparison" {
  tab = open_workshop()
  click_bones(tab, true_bones)
  tab.double_click("Make them dance")
  expect tab.is_visible("Bone for bone, that's the animal.")
}
