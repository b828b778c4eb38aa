// The dance doesn't wait for the player to scroll, so all of it has to be in the window.
import test_tabs { BrowserTab, css, open_tab, wait }

with test_tabs

test "the puppet's legs are in sight on a phone that's held sideways" {
  tab = open_tab("/?animal=7")
  tab.resize(667, 375)
  tab.set_frame_rate(4)
  tab.click("Raise the curtain")
  wait(2s)
  for hoof in tab.bounding_boxes(css(".hoof")) { expect hoof.y + hoof.height <= 375.0 }
}
