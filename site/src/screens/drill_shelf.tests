import test_tabs { BrowserTab, css }
import ../testing/playing { play_round_with_any_bones }
import ../testing/reading { drills_shown, notices }
import ../testing/samples { exact_copy }
import ../testing/saving { drill_entry, entries_of, open_sketchbook, saved_with_drills }

with test_tabs

fn three_rounds() -> List<Text> { entries_of([exact_copy(1), exact_copy(2), exact_copy(3)]) }

test "each bone shows its own drills, oldest first" {
  drills = [
    drill_entry(:neck, :glance, 2), drill_entry(:shin, :look, 0), drill_entry(:neck, :study, -1),
  ]
  tab = open_sketchbook(saved_with_drills([], drills))
  expect drills_shown(tab, :neck) == ["32% off · Glance", "15% off · Study"]
  expect drills_shown(tab, :shin) == ["0% off · Look"] and tab.count(css(".drills ol li")) == 3
  expect tab.count(css(".sketches li")) == 0 and notices(tab).is_empty()
  expect not tab.has_text(css(".sketchbook"), "It's blank so far.")
}

test "a sketchbook that has only drills can be erased" {
  tab = open_sketchbook(saved_with_drills([], [drill_entry(:neck, :glance, 1)]))
  tab.click("Tear out every page")
  tab.click("Erase it")
  for _ in 0..2 {
    expect drills_shown(tab, :neck).is_empty()
    expect tab.has_text(css(".sketchbook"), "It's blank so far.")
    tab.reload()
    tab.click("Sketchbook")
  }
}

type Flaw = no_such_bone | no_such_look | round_missing | round_spoiled | deeply_nested | null

fn spoiled(flaw: Flaw) -> Text {
  good = drill_entry(:neck, :glance, 2)
  match flaw {
    :no_such_bone => good.replace("neck", "wing")
    :no_such_look => good.replace("glance", "stare")
    :round_missing => good.cut_text(`,{"number":106`).0 + "]\}"
    :round_spoiled => good.replace("103", "-103")
    :deeply_nested => "[".repeat(500) + good + "]".repeat(500)
    :null => "null"
  }
}

test "a drill that can't be read is one page, and costs nothing else" {
  saved = saved_with_drills(three_rounds(), [spoiled(each(Flaw.all)), drill_entry(:neck, :look, 1)])
  tab = open_sketchbook(saved)
  expect tab.count(css(".sketches li")) == 3 and drills_shown(tab, :neck) == ["15% off · Look"]
  expect notices(tab) == ["1 page couldn't be read."]
  expect tab.stored(:local, "sketchbook") == saved
}

test "bad rounds and bad drills are counted together" {
  tab = open_sketchbook(saved_with_drills(["7"], ["7", drill_entry(:neck, :look, 1), "null"]))
  expect drills_shown(tab, :neck) == ["15% off · Look"]
  expect notices(tab) == ["3 pages couldn't be read."]
}

test "a list that's no longer a list doesn't take the other one with it" {
  bad = each("7", "null", "\{\}")
  no_drills = open_sketchbook(saved_with_drills(three_rounds(), []).replace("[]", bad))
  expect no_drills.count(css(".sketches li")) == 3
  expect notices(no_drills) == ["1 page couldn't be read."]

  no_rounds =
    open_sketchbook(saved_with_drills([], [drill_entry(:neck, :look, 1)]).replace("[]", bad))
  expect drills_shown(no_rounds, :neck) == ["15% off · Look"]
  expect notices(no_rounds) == ["1 page couldn't be read."]

  neither = open_sketchbook(saved_with_drills([], []).replace("[]", bad))
  expect notices(neither) == ["Your sketchbook couldn't be read."]
}

test "a round keeps the drills of a damaged sketchbook, even one that the page hasn't heard of" {
  set_time_limit(120s)
  tab = open_sketchbook(saved_with_drills([], []), address: "/?animal=7")
  tab.click("Close")
  saved = saved_with_drills(["7"], [drill_entry(:tail, :study, 1), "7"])
  tab.store(:local, "sketchbook", saved, is_heard: false)
  play_round_with_any_bones(tab)
  tab.reload()
  tab.click("Sketchbook")
  expect tab.count(css(".sketches li")) == 1 and drills_shown(tab, :tail) == ["15% off · Study"]
  expect notices(tab).is_empty()
}

test "the fullest sketchbook shows all of its rounds and drills, and fits a small phone" {
  set_time_limit(120s)
  rounds = entries_of(List.filled_by(50, at => exact_copy(1 + at)))
  drills = Place.all.flat_map(place => List.filled(5, drill_entry(place, :glance, -9)))
  tab = open_sketchbook(saved_with_drills(rounds, drills))
  expect tab.count(css(".sketches li")) == 50
  expect tab.texts(css(".drills ol li")) == List<Text>.filled(40, "252% off · Glance")
  tab.resize(each(320, 390), 800)
  expect not tab.overflows_horizontally(css(".sketchbook"))
}
