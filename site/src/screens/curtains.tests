// No bone may go behind a side curtain. The curtains are measured as the page draws them.
import test_tabs { BrowserTab, css, open_tab, wait }
import ../art/bones { placement }
import ../art/outlines
import ../art/skulls
import ../motion/collapse
import ../motion/dance { Routine }
import ../motion/pose { Lengths, Pose }
import ../motion/staging { Camera }
import ../rules/anatomy { Figure, Place, Shape, growth }
import ../rules/animal { Looks, Number }
import ../rules/deal { Deal, Heap }
import ../rules/look { Look }
import ../rules/picks { Pick, Picks }
import ../rules/score
import ../testing/measuring { Spot, follow, outline_of, transformed }
import ../testing/playing { hang_figure, open_drill, watch_the_show, watch_to_the_end }
import ../testing/samples { drill_deal }

with test_tabs

// Where each curtain's inner edge is, for every unit of height in the picture.
data Curtains { left: List<F64>, right: List<F64> }

fn curtains_in(tab: BrowserTab, stage: Str) -> Curtains {
  Curtains {
    left: inner_edge(outline_of(tab, "{stage} .drapes > :nth-child(1)"), x => x),
    right: inner_edge(outline_of(tab, "{stage} .drapes > :nth-child(2)"), x => 640.0 - x),
  }
}

fn inner_edge(outline: [Spot], inset: fn(F64) -> F64) -> List<F64> {
  var insets = List.filled(501, 0.0)
  for at in 1..outline.size {
    for step in 0..=40 {
      spot = outline[at - 1] + (outline[at] - outline[at - 1]) * (F64(step) / 40.0)
      insets[row(spot)] = max(insets[row(spot)], inset(spot.x))
    }
  }

  expect insets.all(depth => depth >= 10.0)
  insets
}

fn row(spot: Spot) -> Int { spot.y.to_int_clamped(0, 500) }

// The least gap between these spots and a curtain, which is negative if one is behind it.
fn Curtains.gap(self, spots: [Spot]) -> F64 {
  spots.map(spot => min(spot.x - @left[row(spot)], 640.0 - spot.x - @right[row(spot)])).min()
    else panic("there's nothing to measure")
}

// A bone's edge is stroked, which takes up to this much more room.
const stroke_reach = 0.75

fn expect_ends_clear(tab: BrowserTab, stages: [Text]) {
  curtains = curtains_in(tab, stages[0])
  tab.set_frame_rate(10)
  for _ in 0..80 {
    wait(100ms)
    for stage in stages {
      camera = tab.attribute(css("{stage} .marionette > g[transform]"), "transform")
        else panic("it isn't placed")
      ends =
        outline_of(tab, "{stage} [data-place=skull]") + outline_of(tab, "{stage} [data-place=tail]")
      expect curtains.gap(transformed(ends, camera)) >= stroke_reach
    }
  }
}

// Each place in turn takes the longest bone that's left.
fn longest_in(heap: Heap) -> Figure {
  var figure: Figure = [0; 8]
  for at, place in Place.all {
    steps =
      heap.filter(bone => bone.shape == place.shape).map(bone => bone.step).sorted().reversed()
    figure[at] = steps[Place.all[..at].count(earlier => earlier.shape == place.shape)]
  }

  figure
}

test "both snouts and both tails are clear of the curtains all through the comparison" {
  set_time_limit(5m)
  (number, is_exact) = each((49, true), (39, true), (39, false), (155, true), (155, false))
  dealt = animal.invent(number).deal
  tab = open_tab("/?animal={number}")
  watch_the_show(tab)
  hang_figure(tab, if is_exact { dealt.original() } else { longest_in(dealt.heap()) })
  tab.click("Make them dance")
  expect tab.has_text(css("main"), "Bone for bone") == is_exact
  expect_ends_clear(tab, ["#original", "#yours"])
}

test "the original's snout and tail are clear of the curtains all through the first dance" {
  set_time_limit(120s)
  tab = open_tab("/?animal={each(39, 49, 155, 504)}")
  tab.click("Study · 16 s")
  tab.click("Raise the curtain")
  expect_ends_clear(tab, [".theater"])
}

test "a drill's puppets are clear of the curtains on a phone, with the 312 mm spine hung" {
  set_time_limit(120s)
  tab = open_drill(:spine)
  tab.resize(390, 800)
  var rebuilt = watch_to_the_end(tab)
  rebuilt[2] = 6
  hang_figure(tab, rebuilt)
  tab.click("Make them dance")
  expect tab.name_of(css("#yours .theater")).contains("spine 312 mm")
  expect_ends_clear(tab, ["#original", "#yours"])
}

// Its routine is longer than the others.
test "the puppet on the first screen keeps its snout and its tail clear of the curtains" {
  set_time_limit(120s)
  tab = open_tab("/")
  expect_ends_clear(tab, [".theater"])
  expect_ends_clear(tab, [".theater"])
}

// The tests below try far more puppets than the page could draw, so they follow the bones' paths
// themselves. Each bone has its jaw or its ripple in every position at once.
fn drawing(shape: Shape, length: F64, looks: Looks) -> List<Spot> {
  match shape {
    :skull => {
      skull = skulls.drawing(looks.head)
      jaws =
        [0, 8, 16, 24, 31].flat_map(open => transformed(follow(skull.jaw), "rotate({open} 16 10)"))
      spots = follow("{skull.horns} {skull.teeth} {skull.cranium}") + jaws
      transformed(spots, "scale({length / skulls.drawn_length})")
    }
    :neck => follow(outlines.neck(length))
    :spine => follow(
      "{outlines.spine(length, looks.ridge)} {outlines.girdles(length)} {outlines.ribs(length, 6.0)}"
    )
    :tail => [-1.0, 1.0].flat_map(wave => follow(outlines.tail(length, wave)))
      + follow(outlines.tail_tip(length, looks.tail_tip))
    :upper_leg => follow(outlines.upper_leg(length))
    :lower_leg => follow(outlines.lower_leg(length))
  }
}

fn Curtains.least_gap(self, camera: Camera, poses: [Pose], looks: Looks) -> F64 {
  var least = 320.0
  for at, first in poses[0].parts {
    spots = drawing(first.place.shape, first.rod.length, looks)

    // A bone that's nowhere near a curtain needn't be followed.
    girth = spots.map(spot => spot.y.abs()).max() else panic("it has no outline")
    for struck in poses {
      rod = struck.parts[at].rod
      furthest = [rod.start, rod.end()].map(end => (camera.project(end).x - 320.0).abs()).max()
      if (furthest else 0.0) + (girth + 30.0) * camera.zoom < 260.0 { continue }
      least = min(least, @gap(transformed(spots, "{camera.svg()} {placement(rod)}")))
    }
  }

  least
}

// A routine lasts 8 seconds. These moments don't keep in step with the beat.
fn dancing(lengths: Lengths, routine: Routine) -> List<Pose> {
  List.filled_by(171, frame => pose.strike(lengths, dance.posture_at(routine, F64(frame) * 0.047)))
}

// The least gap in the first dance, and in the fall that ends it after a look of any length.
fn Curtains.gaps_in_show(self, number: Number, rungs: [Pick; 8]) -> (F64, F64) {
  var dealt = animal.invent(number).deal
  dealt.picks = Picks(rungs)
  @gaps_for(number, dealt)
}

fn Curtains.gaps_for(self, number: Number, dealt: Deal) -> (F64, F64) {
  beast = animal.invent(number)
  staged = staging.stage(dealt.heap(), number, drilled: dealt.drilled)
  lengths = pose.lengths_of(dealt.original())
  falling = Look.all.flat_map(look => {
    standing = pose.strike(lengths, dance.posture_at(staged.routine, 1.0 + look.seconds))
    List.filled_by(25, frame => collapse.fallen(standing, F64(frame) * 0.05))
  })

  (
    @least_gap(staged.dance_camera(), dancing(lengths, staged.routine), beast.looks),
    @least_gap(staged.dance_camera(), falling, beast.looks),
  )
}

fn page_curtains() -> Curtains { curtains_in(open_tab("/"), ".theater") }

test "the first dance and its fall are clear of the curtains, whichever lengths are true" (
  number: Number,
  rungs: [Pick; 8],
) {
  (in_dance, in_fall) = page_curtains().gaps_in_show(number, rungs)
  expect in_dance >= stroke_reach and in_fall >= stroke_reach
}

// Few drawn animals are as wide as they could be, so these have the longest trunk, on any legs.
test "the widest animals that could have left each heap dance and fall clear of the curtains" {
  set_time_limit(120s)
  (curtains, front, hind) = (page_curtains(), each(Pick(1), -1), each(Pick(1), -1))
  for number in 1..=60 {
    (in_dance, in_fall) = curtains.gaps_in_show(number, [1, 1, 1, 1, front, front, hind, hind])
    expect in_dance >= stroke_reach and in_fall >= stroke_reach
  }
}

test "a drill's dance and fall are clear of the curtains, with its longest bone or its shortest" (
  number: Number,
  place: Place,
) {
  curtains = page_curtains()
  for step in [-5, 5] {
    (in_dance, in_fall) = curtains.gaps_for(number, drill_deal(number, place, step))
    expect in_dance >= stroke_reach and in_fall >= stroke_reach
  }
}

fn Curtains.gap_in_heap(self, number: Number, dealt: Deal) -> F64 {
  (heap, looks) = (dealt.heap(), animal.invent(number).looks)
  staged = staging.stage(heap, number, drilled: dealt.drilled)
  @gap(staged.pile.pieces.flat_map(piece => {
    spots = drawing(heap[piece.id].shape, piece.rod.length, looks)
    transformed(spots, "{staged.floor_camera().svg()} {placement(piece.rod)}")
  }))
}

// These two make the tallest piles.
test "no bone of a drill's heap is hidden by a curtain" {
  set_time_limit(120s)
  (curtains, place) = (page_curtains(), each(Place.spine, :skull))
  for number in 1..=150 {
    expect curtains.gap_in_heap(number, drill_deal(number, place, 3)) >= stroke_reach
  }
}

test "the comparison is clear of the curtains, whatever is built, and with the sizes matched" (
  number: Number,
  rebuilt: Figure,
) {
  beast = animal.invent(number)
  built = pose.lengths_of(rebuilt)
  size = growth(F64(score.compare(beast.deal.original(), rebuilt).size) / 2.0)
  var matched = built
  for edit length in matched { length /= size }
  puppets = [pose.lengths_of(beast.deal.original()), built, matched]
  routine = dance.routine(number)
  (camera, curtains) = (staging.camera_for(puppets, routine), page_curtains())
  for lengths in puppets {
    expect curtains.least_gap(camera, dancing(lengths, routine), beast.looks) >= stroke_reach
  }
}
