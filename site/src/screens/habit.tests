// When the sketchbook names a habit, and when it doesn't.
import test_tabs { BrowserTab, css }
import ../helpers { entries_of, exact_copy, open_sketchbook, saved_text }
import ../rules/animal { Number }
import ../rules/sketchbook { Sketch }

with test_tabs

// An exact copy, but for its first unusual bone, which is this many steps further from ordinary.
fn moved(number: Number, steps: Int) -> Sketch {
  var sketch = exact_copy(number)
  at = sketch.original.find_where(step => step.abs() >= 3) else panic("no bone is unusual")
  sketch.rebuilt[at] += if sketch.original[at] > 0 { steps } else { -steps }
  sketch
}

fn all_moved(first: Number, last: Number, steps: Int) -> List<Sketch> {
  List.filled_by(last - first + 1, at => moved(first + at, steps))
}

fn exact(first: Number, last: Number) -> List<Sketch> { all_moved(first, last, 0) }
fn pushed(first: Number, last: Number) -> List<Sketch> { all_moved(first, last, 1) }
fn pulled(first: Number, last: Number) -> List<Sketch> { all_moved(first, last, -1) }

fn open_book(sketches: [Sketch]) -> BrowserTab { open_sketchbook(saved_text(entries_of(sketches))) }

fn habit(tab: BrowserTab) -> Text { tab.texts(css(".sketchbook .mark"))[2] }
fn counts(tab: BrowserTab) -> List<Text> { tab.texts(css(".sketchbook .counts")) }

// The needle is in the middle of its dial at 100%.
fn gauge(tab: BrowserTab) -> Int {
  style = tab.attribute(css(".sketchbook .dial span"), "style") else panic("it has no needle")
  50 + (style.replace("left: ", "").replace("%;", "").to_int() else panic("it isn't placed"))
}

fn expect_character(sketches: [Sketch], named: Str, counted: Str, percent: Int) {
  tab = open_book(sketches)
  expect (habit(tab), gauge(tab)) == (named, percent)
  expect counts(tab) == [counted]
}

test "one step of error in fifty rounds isn't a habit, though that round's own verdict stands" {
  tab = open_book(exact(1, 49) + pushed(50, 50))
  expect habit(tab) == "No clear habit" and counts(tab) == ["1 caricature, 0 toned down"]
  expect tab.texts(css(".sketches span")).last() == "94 · Caricature"
}

test "it takes five caricatures to make a habit, and one round the other way undoes that" {
  expect_character(pushed(1, 4), "No clear habit", "4 caricatures, 0 toned down", 109)
  expect_character(pushed(1, 5), "Caricature", "5 caricatures, 0 toned down", 109)
  expect_character(
    pushed(1, 5) + pulled(6, 6),
    "No clear habit",
    "5 caricatures, 1 toned down",
    106,
  )
}

test "eight rounds against one make a habit of toning down" {
  expect_character(pulled(1, 8) + pushed(9, 9), "Toned down", "1 caricature, 8 toned down", 93)
}

test "rounds that cancel out are no clear habit" {
  expect_character(pushed(1, 1) + pulled(2, 2), "No clear habit", "1 caricature, 1 toned down", 100)
}

// Animal 6 gets an 87 mm skull, a 179 mm spine and a 64 mm upper arm, which pulls it by ten steps.
test "no habit is named against the gauge" {
  plain = Sketch { ..exact_copy(6), rebuilt: [2, -1, 2, -1, 0, -1, 1, -1] }
  sketches = pushed(1, 5) + [plain] + pushed(7, 9)
  expect_character(sketches, "No clear habit", "8 caricatures, 1 toned down", 98)
}

test "exact copies are faithful, and the counts are still shown" {
  expect_character(exact(10, 58), "Faithful", "0 caricatures, 0 toned down", 100)
}
