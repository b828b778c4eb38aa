// Nothing on the restringing screen may tell which bones are the true ones. These tests show one
// animal several times, with only that changed, and compare the screens.
import test_tabs { BrowserTab, css, open_tab, role, wait }
import ../menagerie { Invented, Menagerie, Truth }
import ../rules/anatomy { Place, place_count }
import ../rules/animal { Number }
import ../rules/deal { Build }
import ../rules/picks { Pick }
import ../testing/animal_7 { caricature, open_comparison, true_bones }
import ../testing/playing {
  click_bones, hang_first_lit_bone, open_drill, start_drill, watch_the_show, watch_to_the_end,
}

// Between them, these make each of a place's three inner lengths the true one.
const truths: List<[Pick; place_count]> = [
  [-1, -1, -1, -1, -1, -1, -1, -1],
  [0, 0, 0, 0, 0, 0, 0, 0],
  [1, 1, 1, 1, 1, 1, 1, 1],
  [1, -1, 0, 1, -1, 1, 0, -1],
]

// Each tab that's opened gets the next of the truths.
type Changelings { fetched: Size = 0 }

Changelings is Menagerie {
  fn other_truth(edit self) -> [Pick; place_count]? {
    @fetched += 1
    truths[@fetched - 1]
  }

  // In a drill, the bone's side changes too. This suits any place but the skull and the tail.
  fn other_drill_truth(self, place: Place) -> Truth? {
    var builds = [Build.ordinary; place_count]
    (builds[Int(Place.skull)], builds[Int(Place.tail)]) = (Build.long, Build.short)
    builds[Int(place)] = [Build.short, :long, :long, :short][@fetched - 1]
    Truth { number: 13, builds, rungs: truths[@fetched - 1] }
  }
}

with test_tabs, Menagerie = Changelings {}

// A test can only ask for an attribute by its name. Styles are read separately, since that takes
// Chromium, where all of these would take over a minute.
const attribute_names = geometry_names + appearance_names

// These follow from a bone's length and from where it lies.
const geometry_names: List<Text> = [
  "aria-label", "viewBox", "transform", "d", "points", "x", "y", "width", "height", "cx", "cy", "r",
  "rx", "ry", "stroke-width", "data-order",
]

// From "clip-path" on, these are the other attributes by which SVG paints a shape.
const appearance_names: List<Text> = [
  "id", "class", "role", "tabindex", "autofocus", "disabled", "hidden", "title", "aria-description",
  "aria-selected", "aria-hidden", "data-place", "clip-path", "clip-rule", "color",
  "color-interpolation", "color-rendering", "cursor", "display", "fill", "fill-opacity",
  "fill-rule", "filter", "href", "marker-end", "marker-mid", "marker-start", "mask", "opacity",
  "overflow", "paint-order", "pathLength", "pointer-events", "shape-rendering", "stroke",
  "stroke-dasharray", "stroke-dashoffset", "stroke-linecap", "stroke-linejoin", "stroke-miterlimit",
  "stroke-opacity", "transform-origin", "vector-effect", "visibility",
]

// A line for an element and each one inside it, in order, and for each of their attributes.
fn markup(tab: BrowserTab, path: Str, names: [Text]) -> List<Text> {
  var lines: List<Text> = [path]
  for name in names {
    if tab.attribute(css(path), name) is some(value) { lines.push("{path} {name}={value}") }
  }

  children = tab.count(css("{path} > *"))
  if children == 0 { return lines }
  inner_names = names.filter(name => tab.count(css("{path} [{name}]")) > 0)
  if inner_names.is_empty() { return lines }
  for child in 1..=children {
    lines.append(markup(tab, "{path} > :nth-child({child})", inner_names))
  }

  lines
}

// Plays once for each truth, and expects to notice the same things each time.
fn expect_same_for_every_truth(number: Number, notice: fn(BrowserTab) -> List<Text>) {
  var first = List<Text>()
  for at, _ in truths {
    tab = open_tab("/?animal={number}")
    noticed = notice(tab)
    tab.close()
    if at == 0 { first = copy noticed }
    for line, seen in noticed { expect first.get(line) == seen }
    expect noticed.size == first.size and noticed.size >= 40
  }
}

test "the truths that the secrecy tests compare do give an animal different lengths" {
  for neck in [37, 42, 49, 37] {
    tab = open_tab("/?animal=7")
    tab.click("Raise the curtain")
    expect tab.name_of(css(".theater")).contains("neck {neck} mm")
  }
}

test "the heap and the empty chart are drawn the same, whichever lengths are true" {
  set_time_limit(5m)
  expect_same_for_every_truth(each(7, 300), tab => {
    watch_the_show(tab)
    expect tab.count(css(".piece")) == 40 and tab.count(css("#chart .gap")) == 8
    [tab.screen()] + markup(tab, ".house", attribute_names)
  })
}

test "the Tab key visits the bones in the same order, whichever lengths are true" {
  set_time_limit(120s)
  expect_same_for_every_truth(each(7, 300), tab => {
    watch_the_show(tab)
    var stops = List<Text>()
    for place in Place.all {
      tab.click(role(:tab, place.label))
      tab.focus(css("#heap"))
      for _ in 0..tab.count(css(".piece.fits")) {
        tab.press("tab")
        position = tab.attribute(css(".piece:focus"), "transform") else panic("it isn't placed")
        stops.push("{tab.name_of(css(".piece:focus"))} at {position}")
      }
    }

    stops
  })
}

test "hanging a bone gives no sign of whether it's the true one" {
  set_time_limit(5m)
  expect_same_for_every_truth(7, tab => {
    watch_the_show(tab)
    var screens = List<Text>()
    for _ in Place.all {
      _ = hang_first_lit_bone(tab)
      screens.push(tab.screen())
    }

    expect tab.is_enabled("Make them dance")
    screens + markup(tab, ".house", attribute_names)
  })
}

test "everything falls in the same order and on the same pixels, whichever lengths are true" {
  set_time_limit(120s)
  expect_same_for_every_truth(7, tab => {
    // With motion, the heap would still be sliding into place as it's measured.
    tab.set_reduced_motion(true)
    tab.set_frame_rate(4)
    tab.click("Glance · 4 s")
    tab.click("Raise the curtain")
    wait(7s)
    falling = boxes(tab, ".raining *, .rising *") + markup(tab, "g:has(> .raining)", ["style"])
    wait(2s)
    falling + boxes(tab, "main *") + markup(tab, ".panels", ["style"])
  })
}

test "every bone that rains down is painted the same, whichever lengths are true" {
  set_time_limit(5m)
  expect_same_for_every_truth(7, tab => {
    tab.set_frame_rate(4)
    tab.click("Glance · 4 s")
    tab.click("Raise the curtain")
    wait(7s)
    expect tab.count(css(".raining")) == 40
    markup(tab, ".theater > g:has(> .raining)", attribute_names)
  })
}

fn boxes(tab: BrowserTab, selector: Str) -> List<Text> {
  tab.bounding_boxes(css(selector)).map(box => "{box.width} by {box.height} at {box.x}, {box.y}")
}

// How one bone is drawn, leaving out where it is in the page, and its geometry.
fn appearance(tab: BrowserTab, path: Str) -> List<Text> {
  markup(tab, path, appearance_names + ["style"]).map(line => line.replace(path, ""))
}

// Expects the heap's lit bones to differ only in their geometry, and returns how many there are.
fn expect_lit_bones_alike(tab: BrowserTab) -> Int {
  lit = List.filled_by(
    tab.count(css(".fits")),
    at => appearance(tab, ".piece:nth-child({at + 1} of .fits)"),
  )
  expect lit.all(bone => bone == lit[0])
  lit.size
}

test "in the heap, bones of one shape differ only in their geometry" {
  set_time_limit(5m)
  tab = open_tab("/?animal=7")
  watch_the_show(tab)
  for place in Place.all[..6] {
    // The bones that don't fit the current place are dimmed.
    tab.click(role(:tab, place.label))
    expect expect_lit_bones_alike(tab) >= 5
  }
}

// By then the sketchbook has the answer, so this plays animal 7 with its own true lengths.
test "the true neck looks like the other necks in a correction, and in a second try"
    with Menagerie = Invented {} {
  set_time_limit(5m)
  tab = open_comparison(caricature)
  tab.click("Correct it")
  tab.click(role(:tab, "Neck"))
  expect tab.count(css(".fits[aria-label='Neck, 42 mm']")) == 1
  expect expect_lit_bones_alike(tab) == 4

  tab.reload()
  tab.click("Sketchbook")
  expect tab.texts(css(".sketches li > span")) == ["82 · Caricature"]
  tab.click("Close")
  watch_the_show(tab)
  tab.click(role(:tab, "Neck"))
  expect tab.count(css(".fits[aria-label='Neck, 42 mm']")) == 1
  expect expect_lit_bones_alike(tab) == 5
}

test "on the chart, the bones that can hang in one place differ only in their geometry" {
  set_time_limit(5m)
  tab = open_tab("/?animal=7")
  watch_the_show(tab)
  click_bones(tab, true_bones)
  for place in Place.all {
    tab.click(role(:tab, place.label))
    while tab.is_enabled("Shorter") { tab.click("Shorter") }
    slot = ".slot:has(> [data-place={place.name}]:not(.far))"
    var hung: List<List<Text>> = [appearance(tab, slot)]
    while tab.is_enabled("Longer") {
      tab.click("Longer")
      hung.push(appearance(tab, slot))
    }

    expect hung.size >= 4 and hung.all(bone => bone == hung[0])
  }
}

test "the truths that the secrecy tests compare do make a drill's bone both long and short" {
  for neck in [37, 129, 149, 37] {
    expect open_drill(:neck).name_of(css(".theater")).contains("neck {neck} mm")
  }
}

test "a drill's heap and chart are the same, scale and all, whether its bone was long or short" {
  set_time_limit(5m)
  place = each(Place.neck, :spine, :thigh)
  expect_same_for_every_truth(7, tab => {
    tab.click("Sketchbook")
    start_drill(tab, place, :glance)
    _ = watch_to_the_end(tab)
    expect tab.count(css(".piece")) == 48
    empty = [tab.screen()] + markup(tab, ".house", attribute_names)
    for _ in Place.all { _ = hang_first_lit_bone(tab) }
    empty + [tab.screen()] + markup(tab, ".house", attribute_names)
  })
}

test "a drill's bench has the same styles and layout, whether its bone was long or short" {
  set_time_limit(5m)
  expect_same_for_every_truth(7, tab => {
    tab.set_reduced_motion(true)
    tab.click("Sketchbook")
    start_drill(tab, :spine, :glance)
    _ = watch_to_the_end(tab)
    boxes(tab, "main *, #masthead > *") + markup(tab, ".panels", ["style"])
  })
}
