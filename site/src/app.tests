import test_tabs { css, open_tab, role, wait }
import ./testing/animal_7 { caricature, open_comparison, open_workshop }
import ./testing/playing { watch_the_show }

with test_tabs

test "a puppet dances on the first screen" {
  tab = open_tab("/")
  expect tab.count(css("[data-place]")) == 12
  neck = css("[data-place=neck] > g")
  before = tab.attribute(neck, "transform")
  wait(300ms)
  expect tab.attribute(neck, "transform") != before
}

test "the animal dances for as long as the player chose, once the curtain is open" {
  (choice, seconds) = each(("Glance · 4 s", 4), ("Look · 8 s", 8), ("Study · 16 s", 16))
  tab = open_tab("/")
  tab.set_frame_rate(10)
  tab.click(choice)
  tab.click("Raise the curtain")
  wait(900ms)
  expect tab.is_visible(role(:timer, "{seconds} s left"))
  wait(1s * seconds - 200ms)
  expect tab.is_visible(role(:timer, "1 s left"))
  wait(500ms)
  expect tab.is_visible(role(:timer, "0 s left")) and tab.count(css(".falling")) == 1
}

test "the dance waits while the tab is hidden" {
  tab = open_tab("/")
  tab.click("Raise the curtain")
  wait(2200ms)
  tab.hide()
  wait(1m)
  tab.show()
  wait(100ms)
  expect tab.is_visible(role(:timer, "7 s left"))
}

test "the music is off until it's asked for, and plays through a show without a fault" {
  tab = open_tab("/")
  expect tab.attribute("Music", "aria-pressed") == "false"
  tab.click("Music")
  watch_the_show(tab)
  expect tab.attribute("Music", "aria-pressed") == "true" and tab.is_visible("8 bones to go")
}

test "random clicks and keys break nothing, at the bench or after it" {
  set_time_limit(120s)
  tab = if each(true, false) { open_workshop() } else { open_comparison(caricature) }
  tab.run_random_steps(40)
}
