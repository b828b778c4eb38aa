// What becomes of a sketchbook whose saved text has been damaged.
import json
import test_tabs { BrowserTab, css, open_tab }
import ../rules/animal { Number }
import ../rules/sketch { Sketch }
import ../testing/playing { play_drill_rounds, play_round_with_any_bones, start_drill }
import ../testing/reading { drills_shown, notices }
import ../testing/samples { exact_copy }
import ../testing/saving {
  drill_entry, entries_of, open_sketchbook, saved_text, saved_with_drills, two_sketches,
}

with test_tabs

fn names_shown(tab: BrowserTab) -> List<Text> { tab.texts(css(".sketches strong")) }
fn names_of(numbers: [Number]) -> List<Text> { numbers.map(number => animal.invent(number).name) }

const seven_lengths =
  `{"number": 60, "original": [0,-4,-1,0,-1,-1,3,4], "rebuilt": [0,-4,-1,0,-1,-1,3]}`

test "one bad page leaves the other 49, and its animal counts as not yet tried" {
  set_time_limit(120s)
  numbers: List<Number> = List.filled_by(49, at => 10 + at)
  var entries = entries_of(numbers.map(exact_copy))
  entries.insert(20, seven_lengths)
  tab = open_sketchbook(saved_text(entries), address: "/?animal=60")
  for _ in 0..2 {
    expect names_shown(tab) == names_of(numbers)
    expect tab.texts(css(".sketchbook .mark")).last() == "Faithful"
    expect tab.texts(css(".sketchbook .counts")) == ["0 caricatures, 0 toned down"]
    expect notices(tab) == ["1 page couldn't be read."]
    expect tab.stored(:local, "sketchbook") == saved_text(entries)
    tab.reload()
    tab.click("Sketchbook")
  }

  tab.click("Close")
  play_round_with_any_bones(tab)
  expect not tab.has_text(css("main"), "restrung this animal before")
  for _ in 0..2 {
    tab.click("Sketchbook")
    expect names_shown(tab) == names_of([60]) + names_of(numbers)
    expect notices(tab).is_empty()
    tab.reload()
  }
}

test "a damaged page is left out of the averages" {
  tab = open_sketchbook(two_sketches.replace("6", "60"))
  expect tab.texts(css(".sketchbook .mark")) == ["94 out of 100", "15% too large", "Faithful"]
}

test "text that isn't a sketchbook is reported until a round is added" {
  set_time_limit(120s)
  tab = open_sketchbook("not a sketchbook", address: "/?animal=60")
  expect names_shown(tab).is_empty()
  expect notices(tab) == ["Your sketchbook couldn't be read."]
  expect not tab.has_text(css(".sketchbook"), "It's blank so far.")
  expect tab.stored(:local, "sketchbook") == "not a sketchbook"
  tab.click("Close")
  play_round_with_any_bones(tab)
  tab.click("Sketchbook")
  expect names_shown(tab) == names_of([60]) and notices(tab).is_empty()
}

test "with nothing saved, there's no notice of damage" {
  tab = open_tab("/")
  tab.click("Sketchbook")
  expect tab.has_text(css(".sketchbook"), "It's blank so far.") and notices(tab).is_empty()
  expect tab.stored_keys(:local).is_empty()
}

// Each of these is still JSON, so the list that it's in can be told from the entries beside it.
type Flaw =
  | field_missing
  | field_twice
  | too_many_lengths
  | length_out_of_range
  | length_not_whole
  | no_such_animal
  | huge_number
  | broken_text
  | deeply_nested
  | null
  | bare_number

fn spoiled(entry: Str, flaw: Flaw) -> Text {
  match flaw {
    :field_missing => entry.replace("rebuilt", "built")
    :field_twice => entry.replace("\}", `,"number":1}`)
    :too_many_lengths => entry.replace("]\}", ",0]\}")
    :length_out_of_range => entry.replace(`"rebuilt":`, `"rebuilt":[7,0,0,0,0,0,0,0],"was":`)
    :length_not_whole => entry.replace("]\}", ".5]\}")
    :no_such_animal => entry.replace(`"number":`, `"number":-`)
    :huge_number => entry.replace(`,"original"`, `e999,"original"`)
    :broken_text => `"\ud800"`
    :deeply_nested => "[".repeat(500) + entry + "]".repeat(500)
    :null => "null"
    :bare_number => "7"
  }
}

type Pages = List<(Sketch, Flaw?)> where it.size <= 8

fn text_of(pages: Pages) -> Text {
  saved_text(pages.map(((sketch, flaw)) => {
    if flaw is some(kind) { spoiled(json.encode(sketch), kind) } else { json.encode(sketch) }
  }))
}

fn expect_good_pages_shown(pages: Pages) {
  tab = open_sketchbook(text_of(pages))
  good = pages.filter(page => page.1 is none).map(page => page.0.number)
  expect names_shown(tab) == names_of(good)
  expect notices(tab) == match pages.size - good.size {
    0 => []
    1 => ["1 page couldn't be read."]
    bad => ["{bad} pages couldn't be read."]
  }

  expect tab.stored(:local, "sketchbook") == text_of(pages)
  expect tab.stored_keys(:local) == ["sketchbook"]
}

test "no kind of bad page takes its neighbors with it" {
  flaw = each(Flaw.all)
  expect_good_pages_shown([(exact_copy(1), none), (exact_copy(2), flaw), (exact_copy(3), none)])
}

test "every good page is shown in its order, the rest are counted, and nothing is saved" (
  pages: Pages,
) {
  expect_good_pages_shown(pages)
}

test "whatever isn't a list of entries is reported, and left as it is" {
  saved =
    each("", "null", "7", "[]", "\{\}", `{"sketches": null}`, `{"sketches": {}}`, `{"sketches": [{`)
  tab = open_sketchbook(saved)
  expect names_shown(tab).is_empty() and notices(tab) == ["Your sketchbook couldn't be read."]
  expect tab.stored(:local, "sketchbook") == saved
}

test "a second try adds no round, so the notice of damage stays" {
  set_time_limit(120s)
  saved = saved_text(["null", json.encode(exact_copy(7)), "7", seven_lengths])
  tab = open_sketchbook(saved, address: "/?animal=7")
  tab.click("Close")
  play_round_with_any_bones(tab)
  tab.click("Sketchbook")
  expect names_shown(tab) == names_of([7]) and notices(tab) == ["3 pages couldn't be read."]
  expect tab.stored(:local, "sketchbook") == saved
}

test "a round keeps the good pages of a sketchbook that was damaged behind the page's back" {
  set_time_limit(120s)
  (good, is_heard) = (entries_of([exact_copy(1), exact_copy(2)]), each(true, false))
  tab = open_sketchbook(saved_text(good[1..]), address: "/?animal=7")
  tab.click("Close")
  tab.store(:local, "sketchbook", saved_text([good[0], "7", good[1]]), is_heard: is_heard)
  play_round_with_any_bones(tab)
  tab.reload()
  tab.click("Sketchbook")
  expect names_shown(tab) == names_of([7, 1, 2]) and notices(tab).is_empty()
}

fn three_rounds() -> List<Text> { entries_of([exact_copy(1), exact_copy(2), exact_copy(3)]) }

type DrillFlaw = no_such_bone | no_such_look | round_missing | round_spoiled | deeply_nested | null

fn spoiled_drill(flaw: DrillFlaw) -> Text {
  good = drill_entry(:neck, :glance, 2)
  match flaw {
    :no_such_bone => good.replace("neck", "wing")
    :no_such_look => good.replace("glance", "stare")
    :round_missing => good.cut_text(`,{"number":106`).0 + "]\}"
    :round_spoiled => good.replace("103", "-103")
    :deeply_nested => "[".repeat(500) + good + "]".repeat(500)
    :null => "null"
  }
}

test "a drill that can't be read is one page, and costs nothing else" {
  saved = saved_with_drills(three_rounds(), [
    spoiled_drill(each(DrillFlaw.all)),
    drill_entry(:neck, :look, 1),
  ])
  tab = open_sketchbook(saved)
  expect tab.count(css(".sketches li")) == 3 and drills_shown(tab, :neck) == ["15% off · Look"]
  expect notices(tab) == ["1 page couldn't be read."]
  expect tab.stored(:local, "sketchbook") == saved
}

test "bad rounds and bad drills are counted together" {
  tab = open_sketchbook(saved_with_drills(["7"], ["7", drill_entry(:neck, :look, 1), "null"]))
  expect drills_shown(tab, :neck) == ["15% off · Look"]
  expect notices(tab) == ["3 pages couldn't be read."]
}

test "a list that's no longer a list doesn't take the other one with it" {
  bad = each("7", "null", "\{\}")
  no_drills = open_sketchbook(saved_with_drills(three_rounds(), []).replace("[]", bad))
  expect no_drills.count(css(".sketches li")) == 3
  expect notices(no_drills) == ["1 page couldn't be read."]

  no_rounds =
    open_sketchbook(saved_with_drills([], [drill_entry(:neck, :look, 1)]).replace("[]", bad))
  expect drills_shown(no_rounds, :neck) == ["15% off · Look"]
  expect notices(no_rounds) == ["1 page couldn't be read."]

  neither = open_sketchbook(saved_with_drills([], []).replace("[]", bad))
  expect notices(neither) == ["Your sketchbook couldn't be read."]
}

test "a round keeps the drills of a damaged sketchbook, even one that the page hasn't heard of" {
  set_time_limit(120s)
  tab = open_sketchbook(saved_with_drills([], []), address: "/?animal=7")
  tab.click("Close")
  saved = saved_with_drills(["7"], [drill_entry(:tail, :study, 1), "7"])
  tab.store(:local, "sketchbook", saved, is_heard: false)
  play_round_with_any_bones(tab)
  tab.reload()
  tab.click("Sketchbook")
  expect tab.count(css(".sketches li")) == 1 and drills_shown(tab, :tail) == ["15% off · Study"]
  expect notices(tab).is_empty()
}

test "a drill keeps the rounds that the page still shows, if what's saved has become unreadable" {
  set_time_limit(5m)
  tab = open_sketchbook(saved_text(entries_of([exact_copy(7)])))
  start_drill(tab, :neck, :glance)
  tab.store(:local, "sketchbook", "damaged")
  _ = play_drill_rounds(tab, :neck, [0; 6])
  tab.reload()
  tab.click("Sketchbook")
  expect tab.texts(css(".sketches strong")) == ["Moorland Plodinger"]
  expect drills_shown(tab, :neck) == ["0% off · Glance"] and tab.count(css(".damage")) == 0
}
