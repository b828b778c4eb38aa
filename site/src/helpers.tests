// Steps that the page's tests share. They play animal 7, whose lengths are worked out here by hand.
import json
import test_tabs { BoundingBox, BrowserTab, css, open_tab, wait }
import ./measuring { Spot, transformed }
import ./rules/anatomy { Bone, Figure, Place, Step }
import ./rules/animal { Number }
import ./rules/deal { Build, Deal }
import ./rules/drill { Drill }
import ./rules/look { Look }
import ./rules/picks { Pick, Picks }
import ./rules/sketch { Sketch }

// Its steps are 0, -4, -1, 0, -1, -1, 3 and 4, so it has a short neck and long hind legs.
pub const true_bones: List<Text> = [
  "Skull, 66 mm", "Neck, 42 mm", "Spine, 117 mm", "Tail, 90 mm", "Upper leg bone, 56 mm",
  "Lower leg bone, 56 mm", "Upper leg bone, 97 mm", "Lower leg bone, 112 mm",
]

pub fn watch_the_show(tab: BrowserTab) {
  tab.set_frame_rate(4)
  tab.click("Glance · 4 s")
  tab.click("Raise the curtain")
  wait(9s)
}

pub fn open_workshop() -> BrowserTab {
  tab = open_tab("/?animal=7")
  watch_the_show(tab)
  tab
}

pub fn pick_all(tab: BrowserTab, bones: [Text]) {
  for bone in bones { tab.click(bone) }
}

// This uses the keyboard, so it suits any animal. It returns the bone's name.
pub fn hang_first_lit_bone(tab: BrowserTab) -> Text {
  tab.focus(css("#heap"))
  tab.press("tab")
  name = tab.name_of(css(".piece:focus"))
  tab.press("enter")
  name
}

// It has a shorter neck and a longer shin than the original, by two steps and by one.
pub const caricature: List<Text> = [
  "Skull, 66 mm", "Neck, 32 mm", "Spine, 117 mm", "Tail, 90 mm", "Upper leg bone, 56 mm",
  "Lower leg bone, 56 mm", "Upper leg bone, 97 mm", "Lower leg bone, 129 mm",
]

// Every bone is a step longer than the original's.
pub const large_copy: List<Text> = [
  "Skull, 76 mm", "Neck, 49 mm", "Spine, 135 mm", "Tail, 103 mm", "Upper leg bone, 64 mm",
  "Lower leg bone, 64 mm", "Upper leg bone, 112 mm", "Lower leg bone, 129 mm",
]

pub fn play(bones: [Text]) -> BrowserTab {
  tab = open_workshop()
  pick_all(tab, bones)
  tab.click("Make them dance")
  tab
}

pub fn marks(tab: BrowserTab) -> List<Text> { tab.texts(css(".report .mark")) }

pub fn column(tab: BrowserTab, number: Int) -> List<Text> {
  tab.texts(css(".report tbody tr > :nth-child({number})"))
}

// Plays the animal that the tab has been linked to, with whichever bones come first.
pub fn play_anyhow(tab: BrowserTab) {
  watch_the_show(tab)
  for _ in Place.all { _ = hang_first_lit_bone(tab) }
  tab.click("Make them dance")
}

pub fn hang_all(tab: BrowserTab, figure: Figure) {
  for at, place in Place.all {
    length = Bone { shape: place.shape, step: figure[at] }.length()
    name = "{place.shape.label}, {length.to_fixed(0)} mm"
    tab.press_in(first_piece(name), "enter")
  }
}

// The heap may have two leg bones of one name.
pub fn first_piece(name: Str) -> Text { css(".piece:nth-child(1 of [aria-label='{name}'])") }

// Reads the dancing animal's lengths, as someone who can't see it is told them.
pub fn dancing_figure(tab: BrowserTab) -> Figure {
  lengths = tab.name_of(css(".theater")).words().list().filter_map(word => word.to_float())
  var figure: Figure = [0; 8]
  for at, place in Place.all {
    figure[at] = List
        .filled_by(13, rung => Step(rung - 6))
        .min_by(
          step => (Bone { shape: place.shape, step }.length() - lengths[at]).abs().to_int_clamped()
        )
      else panic("there are thirteen")
  }

  figure
}

// Goes from the open sketchbook to a drill's first dance.
pub fn start_drill(tab: BrowserTab, place: Place, look: Look) {
  tab.set_frame_rate(4)
  tab.click("Drill the {place.label.lower_ascii()}")
  tab.click("{look.label} · {look.seconds.to_fixed(0)} s")
  tab.click("Raise the curtain")
}

pub fn open_drill(place: Place, address: Str = "/") -> BrowserTab {
  tab = open_tab(address)
  tab.click("Sketchbook")
  start_drill(tab, place, :glance)
  tab
}

pub fn heading(tab: BrowserTab) -> Text { tab.texts(css("h1"))[0] }

// Waits for the dance to end, and returns the lengths that it had.
pub fn watch_to_the_end(tab: BrowserTab) -> Figure {
  original = dancing_figure(tab)
  while tab.count(css("#heap")) == 0 { wait(1s) }
  original
}

// Goes from a dance to its comparison, with a copy that's exact but for one bone, which is this
// many steps further from ordinary. It returns the original.
pub fn rebuild(tab: BrowserTab, place: Place, steps: Int) -> Figure {
  original = watch_to_the_end(tab)
  var rebuilt = copy original
  rebuilt[Int(place)] += if original[Int(place)] > 0 { steps } else { -steps }
  hang_all(tab, rebuilt)
  tab.click("Make them dance")
  original
}

// Goes from a drill's first dance to the comparison of its last round, or of an earlier one if
// there are fewer than six moves. It returns the originals.
pub fn rebuild_each(tab: BrowserTab, place: Place, moves: [Int]) -> List<Figure> {
  var originals = List<Figure>()
  for round, steps in moves {
    if round > 0 { tab.click("Next animal") }
    originals.push(rebuild(tab, place, steps))
  }

  originals
}

pub fn exact_copy(number: Number) -> Sketch {
  original = animal.invent(number).deal.original()
  Sketch { number, original, rebuilt: original }
}

// The deal that has this original, none of whose steps may be 2 or 6 from ordinary.
pub fn deal_of(original: Figure, drilled: Place?) -> Deal {
  var builds = [Build.ordinary; 8], rungs: [Pick; 8] = [0; 8]
  for at, step in original {
    builds[at] =
      Build.all.min_by(build => (step - build.middle).abs()) else panic("there are three")
    rungs[at] = step - builds[at].middle
  }

  var dealt = Deal(builds, Picks(rungs))
  dealt.drilled = drilled
  dealt
}

// A drill's deal, with the other bones of this animal. That may leave it more long bones than a
// real drill has, which only makes it harder to stage.
pub fn drill_deal(number: Number, place: Place, step: Int) -> Deal {
  var original = animal.invent(number).deal.original()
  original[Int(place)] = step
  deal_of(original, place)
}

// A drill whose bone was three steps long each time, and was made this many steps longer still.
pub fn drill_with(place: Place, look: Look, errors: [Int; 6]) -> Drill {
  rounds = List.filled_by(6, at => {
    original = drill_deal(101 + at, place, 3).original()
    var rebuilt = original
    rebuilt[Int(place)] += errors[at]
    Sketch { number: 101 + at, original, rebuilt }
  })

  Drill { place, look, rounds }
}

pub fn entries_of(sketches: [Sketch]) -> List<Text> { sketches.map(sketch => json.encode(sketch)) }

// The text that's saved for a sketchbook with these entries.
pub fn saved_text(entries: [Text]) -> Text { "\{\"sketches\": [{entries.join(", ")}]\}" }

pub fn saved_with_drills(entries: [Text], drills: [Text]) -> Text {
  "\{\"sketches\": [{entries.join(", ")}], \"drills\": [{drills.join(", ")}]\}"
}

// What the open sketchbook shows of one bone's drills.
pub fn drills_shown(tab: BrowserTab, place: Place) -> List<Text> {
  tab.texts(css("[data-drill={place.name}] li"))
}

pub fn open_sketchbook(saved: Str, address: Str = "/") -> BrowserTab {
  tab = open_tab(address)
  tab.store(:local, "sketchbook", saved)
  tab.reload()
  tab.click("Sketchbook")
  tab
}

// Points at a box on the screen, by way of the picture's own coordinates, which are 640 wide.
pub fn point_at_middle(tab: BrowserTab, picture: Str, box: BoundingBox) {
  frame = tab.bounding_box(css(picture))
  scale = 640.0 / frame.width
  (x, y) = (box.x + box.width / 2.0 - frame.x, box.y + box.height / 2.0 - frame.y)
  tab.point_at(css(picture), x * scale, y * scale)
}

// Where a point of a bone's own drawing is in the heap's picture.
pub fn spot_on(tab: BrowserTab, name: Str, along: F64, across: F64) -> Spot {
  placed = tab.attribute(name, "transform") else panic("it isn't placed")
  transformed([Spot { x: along, y: across }], "{heap_camera(tab)} {placed}")[0]
}

pub fn heap_camera(tab: BrowserTab) -> Text {
  tab.attribute(css("#heap > g[transform]"), "transform") else panic("the heap has no camera")
}

pub fn lift(tab: BrowserTab, picture: Str, target: Str) {
  point_at_middle(tab, picture, tab.bounding_box(target))
  tab.pointer_down()
}

pub fn hung_grip(place: Str) -> Text { css("#chart [data-place={place}]:not(.far) + g .grip") }

pub fn current_place(tab: BrowserTab) -> List<Text> {
  tab.texts(css("[role=tab][aria-selected=true]"))
}

// Measures a drawn bone, as the distance between the pin that it hangs from and the next one's.
pub fn drawn_length(tab: BrowserTab, within: Str, place: Str, next: Str) -> Text {
  (from, to) = (joint(tab, within, place), joint(tab, within, next))
  (to.0 - from.0).hypot(to.1 - from.1).to_fixed(0)
}

pub fn transform_of(tab: BrowserTab, within: Str, place: Str) -> Text {
  tab.attribute(css("{within} [data-place={place}]:not(.far) > g"), "transform")
    else panic("it isn't placed")
}

fn joint(tab: BrowserTab, within: Str, place: Str) -> (F64, F64) {
  transform = transform_of(tab, within, place)
  numbers = transform
    .replace("translate(", "")
    .replace(")", "")
    .words()
    .list()
    .filter_map(word => word.to_float())
  (numbers[0], numbers[1])
}
