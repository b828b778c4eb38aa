// What moves by itself for a player who has asked for reduced motion.
import test_tabs { BrowserTab, css, wait }
import ../testing/animal_7 { open_workshop, true_bones }
import ../testing/devices { Device, open_on }
import ../testing/playing { click_bones, play_drill_rounds }
import ../testing/reading { transform_of }

with test_tabs

fn is_dancing(tab: BrowserTab) -> Bool {
  before = transform_of(tab, ".theater", "shin")
  wait(750ms)
  transform_of(tab, ".theater", "shin") != before
}

test "the first screen's puppet dances before and after a drill only if motion is wanted" {
  set_time_limit(5m)
  is_reduced = each(true, false)
  tab = open_on(Device { reduces_motion: is_reduced }, "/")
  tab.set_frame_rate(4)
  expect is_dancing(tab) != is_reduced
  for control in ["Sketchbook", "Drill the neck"] { tab.click(control) }
  expect is_dancing(tab) != is_reduced
  tab.click("Stop the drill")
  expect is_dancing(tab) != is_reduced

  for control in ["Sketchbook", "Drill the neck", "Glance · 4 s", "Raise the curtain"] {
    tab.click(control)
  }

  for _ in 0..6 { expect is_dancing(tab) }
  _ = play_drill_rounds(tab, :neck, [0; 6])
  for control in ["See the summary", "Back to ordinary rounds"] { tab.click(control) }
  expect is_dancing(tab) != is_reduced
}

test "with reduced motion, the comparison waits to be played" {
  tab = open_workshop(device: Device { reduces_motion: true })
  click_bones(tab, true_bones)
  tab.click("Make them dance")
  held = transform_of(tab, "#yours", "shin")
  wait(1250ms)
  expect transform_of(tab, "#yours", "shin") == held
  tab.click("Play")
  wait(1250ms)
  expect transform_of(tab, "#yours", "shin") != held
}
