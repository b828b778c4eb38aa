// No bone may go behind a side curtain. The curtains are measured as the page draws them.
import test_tabs { BrowserTab, css, open_tab, wait }
import ../helpers { watch_the_show }
import ../measuring { Spot, follow, outline_of, transformed }
import ../rules/anatomy { Bone, Figure, Place }
import ../rules/animal { Number }
import ../rules/deal { Heap }

with test_tabs

// Where each curtain's inner edge is, for every unit of height in the picture.
data Curtains { left: List<F64>, right: List<F64> }

fn curtains_in(tab: BrowserTab, stage: Str) -> Curtains {
  Curtains {
    left: inner_edge(outline_of(tab, "{stage} .drapes > :nth-child(1)"), x => x),
    right: inner_edge(outline_of(tab, "{stage} .drapes > :nth-child(2)"), x => 640.0 - x),
  }
}

fn inner_edge(outline: [Spot], inset: fn(F64) -> F64) -> List<F64> {
  var insets = List.filled(501, 0.0)
  for at in 1..outline.size {
    for step in 0..=40 {
      spot = outline[at - 1] + (outline[at] - outline[at - 1]) * (F64(step) / 40.0)
      insets[row(spot)] = max(insets[row(spot)], inset(spot.x))
    }
  }

  expect insets.all(depth => depth >= 10.0)
  insets
}

fn row(spot: Spot) -> Int { spot.y.to_int_clamped(0, 500) }

// The least gap between these spots and a curtain, which is negative if one is behind it.
fn Curtains.gap(self, spots: [Spot]) -> F64 {
  spots.map(spot => min(spot.x - @left[row(spot)], 640.0 - spot.x - @right[row(spot)])).min()
    else panic("there's nothing to measure")
}

// A bone's edge is stroked, which takes up to this much more room.
const stroke_reach = 0.75

fn expect_ends_clear(tab: BrowserTab, stages: [Text]) {
  curtains = curtains_in(tab, stages[0])
  tab.set_frame_rate(10)
  for _ in 0..80 {
    wait(100ms)
    for stage in stages {
      camera = tab.attribute(css("{stage} .marionette > g[transform]"), "transform")
        else panic("it isn't placed")
      ends =
        outline_of(tab, "{stage} [data-place=skull]") + outline_of(tab, "{stage} [data-place=tail]")
      expect curtains.gap(transformed(ends, camera)) >= stroke_reach
    }
  }
}

// Each place in turn takes the longest bone that's left.
fn longest_in(heap: Heap) -> Figure {
  var figure: Figure = [0; 8]
  for at, place in Place.all {
    steps =
      heap.filter(bone => bone.shape == place.shape).map(bone => bone.step).sorted().reversed()
    figure[at] = steps[Place.all[..at].count(earlier => earlier.shape == place.shape)]
  }

  figure
}

fn hang_all(tab: BrowserTab, figure: Figure) {
  for at, place in Place.all {
    length = Bone { shape: place.shape, step: figure[at] }.length()
    name = "{place.shape.label}, {length.to_fixed(0)} mm"
    tab.press_in(css(".piece:nth-child(1 of [aria-label='{name}'])"), "enter")
  }
}

test "both snouts and both tails are clear of the curtains all through the comparison" {
  set_time_limit(120s)
  (number, is_exact) = each((49, true), (39, true), (39, false), (155, true), (155, false))
  dealt = animal.invent(number).deal
  tab = open_tab("/?animal={number}")
  watch_the_show(tab)
  hang_all(tab, if is_exact { dealt.original() } else { longest_in(dealt.heap()) })
  tab.click("Make them dance")
  expect tab.has_text(css("main"), "Bone for bone") == is_exact
  expect_ends_clear(tab, ["#original", "#yours"])
}
