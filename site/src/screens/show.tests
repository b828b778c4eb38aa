import test_tabs { BrowserTab, css, open_tab, wait }
import ../testing/animal_7 { open_workshop }
import ../testing/reading { drawn_length }

with test_tabs

fn scale_of(tab: BrowserTab, selector: Str) -> Text {
  transform = tab.attribute(css(selector), "transform") else panic("it has no transform")
  transform.cut_text("scale").1 else panic("it isn't scaled")
}

test "the puppet that dances has the original's lengths, at the scale of the heap and the chart" {
  tab = open_tab("/?animal=7")
  tab.set_frame_rate(4)
  tab.click("Raise the curtain")
  wait(3s)
  expect drawn_length(tab, ".marionette", "neck", "skull") == "42"
  expect drawn_length(tab, ".marionette", "spine", "neck") == "117"
  expect drawn_length(tab, ".marionette", "upper_arm", "forearm") == "56"
  expect drawn_length(tab, ".marionette", "thigh", "shin") == "97"

  scale = scale_of(tab, ".marionette > g[transform]")
  wait(10s)
  expect scale_of(tab, "#heap > g[transform]") == scale
  expect scale_of(tab, "#chart > g[transform]") == scale
}

// A skull is drawn 100 long and then scaled, and a tail's tip is drawn from the tail's far end.
test "the bones in the heap are drawn as long as their names say" {
  tab = open_workshop()
  for length in [50, 57, 66, 76, 87] {
    scale = scale_of(tab, "[aria-label='Skull, {length} mm'] > g")
    expect scale.replace("(", "").replace(")", "").to_float().map(it => it.to_fixed(2))
      == "0.{length}"
  }

  for length in [68, 78, 90, 119] {
    tip = tab.attribute(css("[aria-label='Tail, {length} mm'] > path:last-child"), "d") else ""
    expect tip.words().list()[1].to_float().map(it => it.to_fixed(0)) == "{length}"
  }
}
