// What becomes of a sketchbook whose saved text has been damaged.
import json
import test_tabs { BrowserTab, css, open_tab }
import ../rules/animal { Number }
import ../rules/sketch { Sketch }
import ../testing/playing { play_round_with_any_bones }
import ../testing/reading { notices }
import ../testing/samples { exact_copy }
import ../testing/saving { entries_of, open_sketchbook, saved_text }

with test_tabs

fn names_shown(tab: BrowserTab) -> List<Text> { tab.texts(css(".sketches strong")) }
fn names_of(numbers: [Number]) -> List<Text> { numbers.map(number => animal.invent(number).name) }

const seven_lengths =
  `{"number": 60, "original": [0,-4,-1,0,-1,-1,3,4], "rebuilt": [0,-4,-1,0,-1,-1,3]}`

test "one bad page leaves the other 49, and its animal counts as not yet tried" {
  set_time_limit(120s)
  numbers: List<Number> = List.filled_by(49, at => 10 + at)
  var entries = entries_of(numbers.map(exact_copy))
  entries.insert(20, seven_lengths)
  tab = open_sketchbook(saved_text(entries), address: "/?animal=60")
  for _ in 0..2 {
    expect names_shown(tab) == names_of(numbers)
    expect tab.texts(css(".sketchbook .mark")).last() == "Faithful"
    expect tab.texts(css(".sketchbook .counts")) == ["0 caricatures, 0 toned down"]
    expect notices(tab) == ["1 page couldn't be read."]
    expect tab.stored(:local, "sketchbook") == saved_text(entries)
    tab.reload()
    tab.click("Sketchbook")
  }

  tab.click("Close")
  play_round_with_any_bones(tab)
  expect not tab.has_text(css("main"), "restrung this animal before")
  for _ in 0..2 {
    tab.click("Sketchbook")
    expect names_shown(tab) == names_of([60]) + names_of(numbers)
    expect notices(tab).is_empty()
    tab.reload()
  }
}

test "text that isn't a sketchbook is reported until a round is added" {
  set_time_limit(120s)
  tab = open_sketchbook("not a sketchbook", address: "/?animal=60")
  expect names_shown(tab).is_empty()
  expect notices(tab) == ["Your sketchbook couldn't be read."]
  expect not tab.has_text(css(".sketchbook"), "It's blank so far.")
  expect tab.stored(:local, "sketchbook") == "not a sketchbook"
  tab.click("Close")
  play_round_with_any_bones(tab)
  tab.click("Sketchbook")
  expect names_shown(tab) == names_of([60]) and notices(tab).is_empty()
}

test "with nothing saved, there's no notice" {
  tab = open_tab("/")
  tab.click("Sketchbook")
  expect tab.has_text(css(".sketchbook"), "It's blank so far.") and notices(tab).is_empty()
  expect tab.stored_keys(:local).is_empty()
}

// Each of these is still JSON, so the list that it's in can be told from the entries beside it.
type Flaw =
  | field_missing
  | field_twice
  | too_many_lengths
  | length_out_of_range
  | length_not_whole
  | no_such_animal
  | huge_number
  | broken_text
  | deeply_nested
  | null
  | bare_number

fn spoiled(entry: Str, flaw: Flaw) -> Text {
  match flaw {
    :field_missing => entry.replace("rebuilt", "built")
    :field_twice => entry.replace("\}", `,"number":1}`)
    :too_many_lengths => entry.replace("]\}", ",0]\}")
    :length_out_of_range => entry.replace(`"rebuilt":`, `"rebuilt":[7,0,0,0,0,0,0,0],"was":`)
    :length_not_whole => entry.replace("]\}", ".5]\}")
    :no_such_animal => entry.replace(`"number":`, `"number":-`)
    :huge_number => entry.replace(`,"original"`, `e999,"original"`)
    :broken_text => `"\ud800"`
    :deeply_nested => "[".repeat(500) + entry + "]".repeat(500)
    :null => "null"
    :bare_number => "7"
  }
}

type Pages = List<(Sketch, Flaw?)> where it.size <= 8

fn text_of(pages: Pages) -> Text {
  saved_text(pages.map(((sketch, flaw)) => {
    if flaw is some(kind) { spoiled(json.encode(sketch), kind) } else { json.encode(sketch) }
  }))
}

fn expect_good_pages_shown(pages: Pages) {
  tab = open_sketchbook(text_of(pages))
  good = pages.filter(page => page.1 is none).map(page => page.0.number)
  expect names_shown(tab) == names_of(good)
  expect notices(tab) == match pages.size - good.size {
    0 => []
    1 => ["1 page couldn't be read."]
    bad => ["{bad} pages couldn't be read."]
  }

  expect tab.stored(:local, "sketchbook") == text_of(pages)
  expect tab.stored_keys(:local) == ["sketchbook"]
}

test "no kind of bad page takes its neighbors with it" {
  flaw = each(Flaw.all)
  expect_good_pages_shown([(exact_copy(1), none), (exact_copy(2), flaw), (exact_copy(3), none)])
}

test "every good page is shown in its order, the rest are counted, and nothing is saved" (
  pages: Pages,
) {
  expect_good_pages_shown(pages)
}

test "whatever isn't a list of entries is reported, and left as it is" {
  saved =
    each("", "null", "7", "[]", "\{\}", `{"sketches": null}`, `{"sketches": {}}`, `{"sketches": [{`)
  tab = open_sketchbook(saved)
  expect names_shown(tab).is_empty() and notices(tab) == ["Your sketchbook couldn't be read."]
  expect tab.stored(:local, "sketchbook") == saved
}

test "a damaged sketchbook can be erased, even if none of it can be read" {
  good = json.encode(exact_copy(1))
  tab = open_sketchbook(each("damaged", saved_text(["7"]), saved_text([good, "7"])))
  tab.click("Tear out every page")
  tab.click("Cancel")
  expect notices(tab).size == 1
  tab.click("Tear out every page")
  tab.click("Erase it")
  for _ in 0..2 {
    expect tab.has_text(css(".sketchbook"), "It's blank so far.") and notices(tab).is_empty()
    tab.reload()
    tab.click("Sketchbook")
  }
}

test "a second try adds no round, so the notice stays" {
  set_time_limit(120s)
  saved = saved_text(["null", json.encode(exact_copy(7)), "7", seven_lengths])
  tab = open_sketchbook(saved, address: "/?animal=7")
  tab.click("Close")
  play_round_with_any_bones(tab)
  tab.click("Sketchbook")
  expect names_shown(tab) == names_of([7]) and notices(tab) == ["3 pages couldn't be read."]
  expect tab.stored(:local, "sketchbook") == saved
}

test "a round keeps the good pages of a sketchbook that was damaged behind the page's back" {
  set_time_limit(120s)
  (good, is_heard) = (entries_of([exact_copy(1), exact_copy(2)]), each(true, false))
  tab = open_sketchbook(saved_text(good[1..]), address: "/?animal=7")
  tab.click("Close")
  tab.store(:local, "sketchbook", saved_text([good[0], "7", good[1]]), is_heard: is_heard)
  play_round_with_any_bones(tab)
  tab.reload()
  tab.click("Sketchbook")
  expect names_shown(tab) == names_of([7, 1, 2]) and notices(tab).is_empty()
}
