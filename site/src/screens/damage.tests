// What becomes of a sketchbook whose saved text has been damaged.
import test_tabs { BrowserTab, css, open_tab }
import ../helpers { entries_of, exact_copy, open_sketchbook, play_anyhow, saved_text }
import ../rules/animal { Number }

with test_tabs

fn names_shown(tab: BrowserTab) -> List<Text> { tab.texts(css(".sketches strong")) }
fn names_of(numbers: [Number]) -> List<Text> { numbers.map(number => animal.invent(number).name) }
fn notices(tab: BrowserTab) -> List<Text> { tab.texts(css(".sketchbook .damage")) }

const seven_lengths =
  `{"number": 60, "original": [0,-4,-1,0,-1,-1,3,4], "rebuilt": [0,-4,-1,0,-1,-1,3]}`

test "one bad page leaves the other 49, and its animal counts as not yet tried" {
  set_time_limit(120s)
  numbers: List<Number> = List.filled_by(49, at => 10 + at)
  var entries = entries_of(numbers.map(exact_copy))
  entries.insert(20, seven_lengths)
  tab = open_sketchbook(saved_text(entries), address: "/?animal=60")
  for _ in 0..2 {
    expect names_shown(tab) == names_of(numbers)
    expect tab.texts(css(".sketchbook .mark")).last() == "Faithful"
    expect notices(tab) == ["1 page couldn't be read."]
    expect tab.stored(:local, "sketchbook") == saved_text(entries)
    tab.reload()
    tab.click("Sketchbook")
  }

  tab.click("Close")
  play_anyhow(tab)
  expect not tab.has_text(css("main"), "restrung this animal before")
  for _ in 0..2 {
    tab.click("Sketchbook")
    expect names_shown(tab) == names_of([60]) + names_of(numbers)
    expect notices(tab).is_empty()
    tab.reload()
  }
}

test "text that isn't a sketchbook is reported until a round is added" {
  set_time_limit(120s)
  tab = open_sketchbook("not a sketchbook", address: "/?animal=60")
  expect names_shown(tab).is_empty()
  expect notices(tab) == ["Your sketchbook couldn't be read."]
  expect not tab.has_text(css(".sketchbook"), "It's blank so far.")
  expect tab.stored(:local, "sketchbook") == "not a sketchbook"
  tab.click("Close")
  play_anyhow(tab)
  tab.click("Sketchbook")
  expect names_shown(tab) == names_of([60]) and notices(tab).is_empty()
}

test "with nothing saved, there's no notice" {
  tab = open_tab("/")
  tab.click("Sketchbook")
  expect tab.has_text(css(".sketchbook"), "It's blank so far.") and notices(tab).is_empty()
  expect tab.stored_keys(:local).is_empty()
}
