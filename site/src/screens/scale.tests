// The game is only fair if a bone takes up the same pixels wherever the player sees it.
import test_tabs { BrowserTab, css, open_tab, wait }
import ../motion/pose
import ../rules/anatomy { Place }
import ../testing/animal_7 { large_copy, open_comparison, open_workshop }
import ../testing/devices { Device, open_on }
import ../testing/measuring { measure }
import ../testing/playing { dancing_figure, hang_first_lit_bone, open_drill, watch_to_the_end }
import ../testing/pointer { point_at_middle }
import ../testing/reading { drawn_length }

with test_tabs

fn scale_of(tab: BrowserTab, selector: Str) -> Text {
  transform = tab.attribute(css(selector), "transform") else panic("it has no transform")
  transform.cut_text("scale").1 else panic("it isn't scaled")
}

test "the puppet that dances has the original's lengths, at the scale of the heap and the chart" {
  tab = open_tab("/?animal=7")
  tab.set_frame_rate(4)
  tab.click("Raise the curtain")
  wait(3s)
  expect drawn_length(tab, ".marionette", "neck", "skull") == "42"
  expect drawn_length(tab, ".marionette", "spine", "neck") == "117"
  expect drawn_length(tab, ".marionette", "upper_arm", "forearm") == "56"
  expect drawn_length(tab, ".marionette", "thigh", "shin") == "97"

  scale = scale_of(tab, ".marionette > g[transform]")
  wait(10s)
  expect scale_of(tab, "#heap > g[transform]") == scale
  expect scale_of(tab, "#chart > g[transform]") == scale
}

// A skull is drawn 100 long and then scaled, and a tail's tip is drawn from the tail's far end.
test "the bones in the heap are drawn as long as their names say" {
  tab = open_workshop()
  for length in [50, 57, 66, 76, 87] {
    scale = scale_of(tab, "[aria-label='Skull, {length} mm'] > g")
    expect scale.replace("(", "").replace(")", "").to_float().map(it => it.to_fixed(2))
      == "0.{length}"
  }

  for length in [68, 78, 90, 119] {
    tip = tab.attribute(css("[aria-label='Tail, {length} mm'] > path:last-child"), "d") else ""
    expect tip.words().list()[1].to_float().map(it => it.to_fixed(0)) == "{length}"
  }
}

data Specimen { number: Int, lengths: List<F64> }

// These have the four kinds of skull. Their lengths are worked out by hand, from their steps.
const tusked = Specimen { number: 7, lengths: [66.0, 42.3, 117.4, 90.0, 55.7, 55.7, 97.3, 111.9] }
const beaked = Specimen { number: 1, lengths: [115.4, 48.7, 205.3, 90.0, 55.7, 55.7, 64.0, 64.0] }
const horned = Specimen { number: 6, lengths: [132.7, 64.3, 271.5, 78.3, 36.6, 55.7, 73.6, 55.7] }

const toothed = Specimen {
  number: 300,
  lengths: [75.9, 74.0, 155.2, 136.9, 55.7, 111.9, 42.1, 55.7],
}

// An outline bulges a little past its joints, and a skull's crest and a spine's thorns lean out
// further. But for a short spine's, each is under half of the 15% between one length and the next.
fn overhang(tab: BrowserTab, group: Str, length: F64) -> F64 {
  if tab.count(css("{group} .hollow")) > 0 { return 0.025 * length }
  if tab.count(css("{group} .rib")) == 0 { return 2.0 }

  // An unusually short spine arches steeply, which fans its thorns out at both ends.
  if length < 100.0 { 8.0 } else { 3.0 }
}

// A length that comes from a bone's name may have been rounded by half a millimeter.
fn expect_drawn(tab: BrowserTab, group: Str, length: F64, scale: F64, within: Str = "") {
  drawn = measure(tab, group, within: within)
  expect length - 0.5 <= drawn.length <= length + 0.5 + overhang(tab, group, length)
  expect drawn.scale.is_near(scale, 0.003 * scale)
}

fn part(puppet: Str, place: Place) -> Text { "{puppet} [data-place={place.name}]:not(.far) > g" }

fn expect_puppet(tab: BrowserTab, puppet: Str, lengths: [F64], scale: F64) {
  for at, place in Place.all {
    expect_drawn(tab, part(puppet, place), lengths[at], scale)
    if place.shape is :upper_leg | :lower_leg {
      expect_drawn(tab, "{puppet} [data-place={place.name}].far > g", lengths[at], scale)
    }
  }
}

// The length in a name such as "Neck, 42 mm".
fn named_length(name: Str) -> F64 { name.words().list().filter_map(word => word.to_float())[0] }

fn expect_heap(tab: BrowserTab, scale: F64, count: Int = 40) {
  for position in 1..=count {
    piece = ".piece:nth-child({position})"
    name = tab.name_of(css(piece))
    expect_drawn(tab, piece, named_length(name), scale)
    if name.contains("leg") {
      expect_drawn(tab, piece, named_length(name), scale, within: "> .far")
    }
  }
}

// In an upright window, the panels are side by side from a width of 761.
test "every bone has its length, at one scale in pixels, in the dance, the heap and the chart" {
  set_time_limit(120s)
  (beast, width, height) = each(
    (tusked, 1280, 800),
    (toothed, 360, 700),
    (beaked, 761, 600),
    (horned, 760, 900),
    (toothed, 1920, 1080),
  )

  tab = open_on(Device { width, height }, "/?animal={beast.number}")
  tab.set_frame_rate(4)
  tab.click("Raise the curtain")
  wait(2s)
  scale = measure(tab, part(".marionette", :spine)).scale
  wait(3250ms)
  expect_puppet(tab, ".marionette", beast.lengths, scale)
  wait(4500ms)
  expect_puppet(tab, ".falling", beast.lengths, scale)
  wait(4s)
  expect_heap(tab, scale)

  var hung = List<F64>()
  for _ in Place.all { hung.push(named_length(hang_first_lit_bone(tab))) }
  expect_puppet(tab, "#chart", hung, scale)
}

test "every bone of a drill has its length, at one scale in the dance, the heap and the chart" {
  set_time_limit(120s)
  (place, width, height) = each((Place.spine, 390, 800), (Place.thigh, 1280, 800))
  tab = open_drill(place)
  tab.resize(width, height)
  wait(2s)
  scale = measure(tab, part(".marionette", :spine)).scale
  expect_puppet(tab, ".marionette", pose.lengths_of(dancing_figure(tab)), scale)
  _ = watch_to_the_end(tab)
  wait(1s)
  expect_heap(tab, scale, count: 48)

  var hung = List<F64>()
  for _ in Place.all { hung.push(named_length(hang_first_lit_bone(tab))) }
  expect_puppet(tab, "#chart", hung, scale)
}

test "the puppets that dance side by side have all their own lengths, at one scale in pixels" {
  set_time_limit(120s)
  (width, height) = each((1280, 800), (360, 700))
  tab = open_comparison(large_copy)
  tab.resize(width, height)
  wait(750ms)
  scale = measure(tab, part("#original", :spine)).scale
  expect_puppet(tab, "#original", tusked.lengths, scale)
  expect_puppet(tab, "#yours", large_copy.map(name => named_length(name)), scale)
  tab.click("Trace the original")
  tab.click("Match the sizes")
  expect_puppet(tab, "#yours .tracing", tusked.lengths, scale)
  expect_puppet(tab, "#yours .marionette", tusked.lengths, scale)
}

test "a bone keeps its size in pixels while it's dragged" {
  (width, height) = each((1280, 800), (360, 700))
  tab = open_workshop()
  tab.resize(width, height)
  scale = measure(tab, ".piece:first-child").scale
  point_at_middle(tab, "#heap", tab.bounding_box("Upper leg bone, 97 mm"))
  tab.pointer_down()
  tab.point_at(css("#chart"), 150.0, 350.0)
  expect_drawn(tab, ".held > g", 97.3, scale)
}

// In this window the bench scrolls and the dance doesn't. The tests' browser hides its scrollbars,
// so all that shows here is whether the dance leaves room for one.
test "a scrollbar that appears at the bench can't shrink the bones" {
  tab = open_on(Device { width: 700, height: 900 }, "/?animal=7")
  tab.set_frame_rate(4)
  tab.click("Raise the curtain")
  dancing = tab.bounding_box(css("body"))
  expect dancing.height <= 900.0 and dancing.width < 700.0
  wait(13s)
  building = tab.bounding_box(css("body"))
  expect building.height > 900.0 and building.width == dancing.width
}
