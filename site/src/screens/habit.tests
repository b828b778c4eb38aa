// When the sketchbook names a habit, and when it doesn't.
import test_tabs { BrowserTab, css }
import ../rules/anatomy { Place }
import ../rules/animal { Number }
import ../rules/sketch { Sketch }
import ../testing/samples { exact_copy }
import ../testing/saving { entries_of, open_sketchbook, saved_text }

with test_tabs

// An exact copy, but for its first unusual bone, which is this many steps further from ordinary.
fn moved(number: Number, steps: Int) -> Sketch {
  var sketch = exact_copy(number)
  at = sketch.original.find_where(step => step.abs() >= 3) else panic("no bone is unusual")
  sketch.rebuilt[at] += if sketch.original[at] > 0 { steps } else { -steps }
  sketch
}

fn all_moved(first: Number, last: Number, steps: Int) -> List<Sketch> {
  List.filled_by(last - first + 1, at => moved(first + at, steps))
}

fn exact(first: Number, last: Number) -> List<Sketch> { all_moved(first, last, 0) }
fn pushed(first: Number, last: Number) -> List<Sketch> { all_moved(first, last, 1) }
fn pulled(first: Number, last: Number) -> List<Sketch> { all_moved(first, last, -1) }

fn open_book(sketches: [Sketch]) -> BrowserTab { open_sketchbook(saved_text(entries_of(sketches))) }

fn habit(tab: BrowserTab) -> Text { tab.texts(css(".sketchbook .mark"))[2] }
fn counts(tab: BrowserTab) -> List<Text> { tab.texts(css(".sketchbook .counts")) }

// The needle is in the middle of its dial at 100%.
fn gauge(tab: BrowserTab) -> Int {
  style = tab.attribute(css(".sketchbook .dial span"), "style") else panic("it has no needle")
  50 + (style.replace("left: ", "").replace("%;", "").to_int() else panic("it isn't placed"))
}

fn expect_character(sketches: [Sketch], named: Str, counted: Str, percent: Int) {
  tab = open_book(sketches)
  expect (habit(tab), gauge(tab)) == (named, percent)
  expect counts(tab) == [counted]
}

test "one step of error in fifty rounds isn't a habit, though that round's own verdict stands" {
  tab = open_book(exact(1, 49) + pushed(50, 50))
  expect habit(tab) == "No clear habit" and counts(tab) == ["1 caricature, 0 toned down"]
  expect tab.texts(css(".sketches span")).last() == "94 · Caricature"
}

test "it takes five caricatures to make a habit, and one round the other way undoes that" {
  expect_character(pushed(1, 4), "No clear habit", "4 caricatures, 0 toned down", 109)
  expect_character(pushed(1, 5), "Caricature", "5 caricatures, 0 toned down", 109)
  expect_character(
    pushed(1, 5) + pulled(6, 6),
    "No clear habit",
    "5 caricatures, 1 toned down",
    106,
  )
}

test "eight rounds against one make a habit of toning down" {
  expect_character(pulled(1, 8) + pushed(9, 9), "Toned down", "1 caricature, 8 toned down", 93)
}

test "rounds that cancel out are no clear habit" {
  expect_character(pushed(1, 1) + pulled(2, 2), "No clear habit", "1 caricature, 1 toned down", 100)
}

// Animal 6 gets an 87 mm skull, a 179 mm spine and a 64 mm upper arm, which pulls it by ten steps.
test "no habit is named against the gauge" {
  plain = Sketch { ..exact_copy(6), rebuilt: [2, -1, 2, -1, 0, -1, 1, -1] }
  sketches = pushed(1, 5) + [plain] + pushed(7, 9)
  expect_character(sketches, "No clear habit", "8 caricatures, 1 toned down", 98)
}

test "exact copies are faithful, and the counts are still shown" {
  expect_character(exact(10, 58), "Faithful", "0 caricatures, 0 toned down", 100)
}

// An exact copy, but for its neck, which is this many steps further from ordinary.
fn neck_moved(number: Number, steps: Int) -> Sketch {
  var sketch = exact_copy(number)
  sketch.rebuilt[1] += if sketch.original[1] > 0 { steps } else { -steps }
  sketch
}

// Also expects that no other bone has moved.
fn expect_neck(sketches: [Sketch], counted: Str, named: Str?) {
  tab = open_book(sketches)
  expect tab.texts(css(".moves span")) == Place.all.map(place => if place == :neck {
    "{counted}"
  } else {
    "0 exaggerated, 0 toned down"
  })

  expect tab.count(css(".moves strong")) == if named is none { 0 } else { 1 }
  expect tab.texts(css(".moves:nth-of-type(4) strong")).first() == named
}

const odd_necks: List<Number> = [1, 7, 8, 13, 14, 15]

test "it takes seven rounds to give a bone a habit, and one the other way undoes that" {
  six = odd_necks.map(number => neck_moved(number, 1))
  expect_neck(six, "6 exaggerated, 0 toned down", none)
  expect habit(open_book(six)) == "Caricature"
  expect_neck(six + [neck_moved(16, 1)], "7 exaggerated, 0 toned down", "Caricature")
  expect_neck(six + [neck_moved(16, 1), neck_moved(18, -1)], "7 exaggerated, 1 toned down", none)
}

test "a bone that's pulled right past ordinary counts as toned down" {
  sketches = odd_necks.map(number => neck_moved(number, -1)) + [neck_moved(16, -8)]
  expect_neck(sketches, "0 exaggerated, 7 toned down", "Toned down")
}

test "a bone's counts take the size out, and leave out the rounds where it wasn't unusual" {
  var large = exact_copy(13)
  for edit step in large.rebuilt { step += 1 }
  expect_neck([large], "0 exaggerated, 0 toned down", none)
  large.rebuilt[1] -= 1
  expect_neck([large], "0 exaggerated, 1 toned down", none)

  var plain_neck = exact_copy(2)
  plain_neck.rebuilt[1] += 1
  expect_neck([plain_neck], "0 exaggerated, 0 toned down", none)
}
