import test_tabs { BrowserTab, css, role }
import ../testing/measuring { measure }
import ../testing/playing {
  hang_figure, open_drill, play_drill_rounds, start_drill, watch_to_the_end,
}
import ../testing/reading { drills_shown }
import ../testing/saving { drill_entry, open_sketchbook, saved_with_drills }

with test_tabs

fn summary_marks(tab: BrowserTab) -> List<Text> { tab.texts(css(".summary :is(.mark, .progress)")) }
fn errors(tab: BrowserTab) -> List<Text> { tab.texts(css(".pairs p")) }

table worded(change: Int) -> Text {
  -4   => "43% too short"
  -1   => "13% too short"
  1    => "15% too long"
  4    => "75% too long"
  else => "In proportion"
}

// From six steps short to six long.
const necks: List<Int> = [32, 37, 42, 49, 56, 64, 74, 85, 98, 113, 129, 149, 171]

// A neck's outline bulges up to 2 mm past its joints, and its length here is rounded.
fn expect_neck(tab: BrowserTab, figure: Str, step: Int, scale: F64) {
  drawn = measure(tab, "{figure} svg")
  expect F64(necks[step + 6]) - 0.5 <= drawn.length <= F64(necks[step + 6]) + 2.5
  expect drawn.scale.is_near(scale, 0.003 * scale)
  expect tab.texts(css("{figure} figcaption"))[0].words().list()[1..].join(" ")
    == "{necks[step + 6]} mm"
}

test "the summary draws each true bone beside mine at one scale, with the errors and the miss" {
  set_time_limit(5m)
  tab = open_drill(:neck)
  moves: List<Int> = [1, 0, -4, 0, 1, 0]
  truths = play_drill_rounds(tab, :neck, moves).map(original => original[1])
  tab.click("See the summary")
  expect summary_marks(tab) == ["15% off", "2 exaggerated, 1 toned down"]
  expect not tab.has_text(css("main"), "last time")

  changes = List.filled_by(6, at => if truths[at] > 0 { moves[at] } else { -moves[at] })
  expect errors(tab) == changes.map(worded)

  for width in [1280, 390] {
    tab.resize(width, 800)
    expect not tab.overflows_horizontally(css("html"))
    scale = measure(tab, ".pairs li:first-child .truth svg").scale
    for at, truth in truths {
      expect_neck(tab, ".pairs li:nth-child({at + 1}) .truth", truth, scale)
      expect_neck(tab, ".pairs li:nth-child({at + 1}) .memory", truth + changes[at], scale)
    }
  }

  tab.reload()
  tab.click("Sketchbook")
  expect tab.count(css(".sketches li")) == 0 and drills_shown(tab, :neck) == ["15% off · Glance"]
}

test "a summary compares with the latest drill of its bone and look, until that's erased" {
  set_time_limit(5m)
  tab = open_sketchbook(
    saved_with_drills(
      [],
      [
        drill_entry(:neck, :glance, 0), drill_entry(:neck, :glance, 1),
        drill_entry(:neck, :study, 2), drill_entry(:tail, :glance, 2),
      ],
    )
  )
  start_drill(tab, :neck, :glance)
  _ = play_drill_rounds(tab, :neck, [-1, -1, 0, 0, 0, -1])
  tab.click("See the summary")
  expect summary_marks(tab)
    == ["7% off", "Closer than last time (15%)", "0 exaggerated, 3 toned down"]
  tab.click("Sketchbook")
  tab.click("Tear out every page")
  tab.click("Erase it")
  tab.click("Close")
  expect summary_marks(tab) == ["7% off", "0 exaggerated, 3 toned down"]
}

test "drilling again may have another look, and a puppet that's merely large isn't off" {
  set_time_limit(5m)
  tab = open_sketchbook(saved_with_drills([], [drill_entry(:neck, :glance, 0)]))
  start_drill(tab, :neck, :glance)
  _ = play_drill_rounds(tab, :neck, [1, 1, 0, 1, 1, 0])
  tab.click("See the summary")
  expect summary_marks(tab)[..2] == ["10% off", "Further off than last time (0%)"]

  tab.click("Drill again")
  tab.click("Study · 16 s")
  tab.click("Raise the curtain")
  for round in 1..=6 {
    expect tab.is_visible("Neck drill, {round} of 6") and tab.is_visible(role(:timer, "16 s left"))
    var large = watch_to_the_end(tab)
    for edit step in large { step += 1 }
    hang_figure(tab, large)
    tab.click("Make them dance")
    tab.click(if round < 6 { "Next animal" } else { "See the summary" })
  }

  expect summary_marks(tab) == ["0% off", "0 exaggerated, 0 toned down"]
  expect errors(tab) == List<Text>.filled(6, "In proportion for your puppet's size")
  tab.click("Sketchbook")
  expect drills_shown(tab, :neck) == ["0% off · Glance", "10% off · Glance", "0% off · Study"]
}
