// The steps of a round and of a drill, for any animal.
import test_tabs { BrowserTab, css, open_tab, wait }
import ../rules/anatomy { Bone, Figure, Place, Step }
import ../rules/look { Look }

// Goes from the first screen to the bench.
pub fn watch_the_show(tab: BrowserTab) {
  tab.set_frame_rate(4)
  tab.click("Glance · 4 s")
  tab.click("Raise the curtain")
  wait(9s)
}

// Reads the dancing animal's lengths, as someone who can't see it is told them.
pub fn dancing_figure(tab: BrowserTab) -> Figure {
  lengths = tab.name_of(css(".theater")).words().list().filter_map(word => word.to_float())
  var figure: Figure = [0; 8]
  for at, place in Place.all {
    figure[at] = List
        .filled_by(13, rung => Step(rung - 6))
        .min_by(
          step => (Bone { shape: place.shape, step }.length() - lengths[at]).abs().to_int_clamped()
        )
      else panic("there are thirteen")
  }

  figure
}

// Waits for the dance to end, and returns the lengths that it had.
pub fn watch_to_the_end(tab: BrowserTab) -> Figure {
  original = dancing_figure(tab)
  while tab.count(css("#heap")) == 0 { wait(1s) }
  original
}

// Hangs bones by their names, with the mouse.
pub fn click_bones(tab: BrowserTab, bones: [Text]) {
  for bone in bones { tab.click(bone) }
}

// This uses the keyboard, so it suits any animal. It returns the bone's name.
pub fn hang_first_lit_bone(tab: BrowserTab) -> Text {
  tab.focus(css("#heap"))
  tab.press("tab")
  name = tab.name_of(css(".piece:focus"))
  tab.press("enter")
  name
}

// Fills an empty chart with these lengths, by the keyboard.
pub fn hang_figure(tab: BrowserTab, figure: Figure) {
  for at, place in Place.all {
    length = Bone { shape: place.shape, step: figure[at] }.length()
    name = "{place.shape.label}, {length.to_fixed(0)} mm"
    tab.press_in(first_piece(name), "enter")
  }
}

// The heap may have two leg bones of one name.
pub fn first_piece(name: Str) -> Text { css(".piece:nth-child(1 of [aria-label='{name}'])") }

// Plays the animal that the tab has been linked to, with whichever bones come first.
pub fn play_round_with_any_bones(tab: BrowserTab) {
  watch_the_show(tab)
  for _ in Place.all { _ = hang_first_lit_bone(tab) }
  tab.click("Make them dance")
}

// Goes from a dance to its comparison, with a copy that's exact but for one bone, which is this
// many steps further from ordinary. It returns the original.
pub fn play_round_with_bone_moved(tab: BrowserTab, place: Place, steps: Int) -> Figure {
  original = watch_to_the_end(tab)
  var rebuilt = copy original
  rebuilt[Int(place)] += if original[Int(place)] > 0 { steps } else { -steps }
  hang_figure(tab, rebuilt)
  tab.click("Make them dance")
  original
}

// Goes back, hangs these bones, and makes them dance again.
pub fn correct(tab: BrowserTab, bones: [Text]) {
  tab.click("Correct it")
  click_bones(tab, bones)
  tab.click("Make them dance")
}

// Goes from the open sketchbook to a drill's first dance.
pub fn start_drill(tab: BrowserTab, place: Place, look: Look) {
  tab.set_frame_rate(4)
  tab.click("Drill the {place.label.lower_ascii()}")
  tab.click("{look.label} · {look.seconds.to_fixed(0)} s")
  tab.click("Raise the curtain")
}

pub fn open_drill(place: Place, address: Str = "/") -> BrowserTab {
  tab = open_tab(address)
  tab.click("Sketchbook")
  start_drill(tab, place, :glance)
  tab
}

// Goes from a drill's first dance to the comparison of its last round, or of an earlier one if
// there are fewer than six moves. It returns the originals.
pub fn play_drill_rounds(tab: BrowserTab, place: Place, moves: [Int]) -> List<Figure> {
  var originals = List<Figure>()
  for round, steps in moves {
    if round > 0 { tab.click("Next animal") }
    originals.push(play_round_with_bone_moved(tab, place, steps))
  }

  originals
}
