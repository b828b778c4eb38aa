// Animal 7, whose lengths are worked out here by hand, and the screens of a round with it.
import test_tabs { BrowserTab }
import ./devices { Device, laptop, open_on }
import ./playing { click_bones, watch_the_show }

// Its steps are 0, -4, -1, 0, -1, -1, 3 and 4, so it has a short neck and long hind legs.
pub const true_bones: List<Text> = [
  "Skull, 66 mm", "Neck, 42 mm", "Spine, 117 mm", "Tail, 90 mm", "Upper leg bone, 56 mm",
  "Lower leg bone, 56 mm", "Upper leg bone, 97 mm", "Lower leg bone, 112 mm",
]

// It has a shorter neck and a longer shin than the original, by two steps and by one.
pub const caricature: List<Text> = [
  "Skull, 66 mm", "Neck, 32 mm", "Spine, 117 mm", "Tail, 90 mm", "Upper leg bone, 56 mm",
  "Lower leg bone, 56 mm", "Upper leg bone, 97 mm", "Lower leg bone, 129 mm",
]

// Every bone is a step longer than the original's.
pub const large_copy: List<Text> = [
  "Skull, 76 mm", "Neck, 49 mm", "Spine, 135 mm", "Tail, 103 mm", "Upper leg bone, 64 mm",
  "Lower leg bone, 64 mm", "Upper leg bone, 112 mm", "Lower leg bone, 129 mm",
]

pub fn open_workshop(device: Device = laptop) -> BrowserTab {
  tab = open_on(device, "/?animal=7")
  watch_the_show(tab)
  tab
}

// Plays a whole round with these bones.
pub fn open_comparison(bones: [Text]) -> BrowserTab {
  tab = open_workshop()
  click_bones(tab, bones)
  tab.click("Make them dance")
  tab
}

// A sketchbook that has the caricature.
pub const first_try = `{"sketches": [{"number": 7, "original": [0,-4,-1,0,-1,-1,3,4], "rebuilt": [0,-6,-1,0,-1,-1,3,5]}]}`

pub fn play_a_second_try() -> BrowserTab {
  tab = open_workshop()
  tab.store(:local, "sketchbook", first_try)
  click_bones(tab, true_bones)
  tab.click("Make them dance")
  tab
}
