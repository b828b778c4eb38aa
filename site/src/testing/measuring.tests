// Measures bones as they're drawn, from their outlines and from their boxes on the screen. It uses
// none of the page's own code.
import test_tabs { BrowserTab, css }

pub data Spot { x: F64 = 0.0, y: F64 = 0.0 }
pub Spot is vector

// `length` is in millimeters, and `scale` is how many pixels each of those takes on the screen.
pub data Measure { length: F64, scale: F64 }

// `group` selects the element that puts one bone in its place. `within` leads from there to the
// drawing, if that's further in.
pub fn measure(tab: BrowserTab, group: Str, within: Str = "") -> Measure {
  // A skull is measured by its cranium, which is drawn at one size and then scaled.
  is_skull = tab.count(css("{group} .hollow")) == 1
  path = css(
    if is_skull {
      "{group} .bone:has(+ .hollow)"
    } else {
      "{group} {within} > :nth-child(1 of .bone)"
    }
  )

  growth = if is_skull { argument(tab, "{group} > g", "scale") } else { 1.0 }
  drawing = tab.attribute(path, "d") else panic("it has no outline")
  size = extent(follow(drawing)) * growth

  // The browser gives the upright box round the outline's own box, once that has been turned.
  is_placed = tab.attribute(css(group), "transform") is not none
  angle = if is_placed { argument(tab, group, "rotate").to_radians() } else { 0.0 }
  turned = (size.x + size.y) * (angle.cos().abs() + angle.sin().abs())
  box = tab.bounding_box(path)
  Measure { length: size.x, scale: (box.width + box.height) / turned }
}

// The number that an element's transform gives to one of its steps, such as "rotate".
fn argument(tab: BrowserTab, selector: Str, step: Str) -> F64 {
  transform = tab.attribute(css(selector), "transform") else panic("it has no transform")
  rest = transform.cut_text("{step}(").1 else panic("its transform has no such step")
  rest.cut(')').0.to_float() else panic("that step doesn't take one number")
}

fn extent(spots: [Spot]) -> Spot {
  (xs, ys) = (spots.map(spot => spot.x), spots.map(spot => spot.y))
  Spot { x: spread(xs), y: spread(ys) }
}

fn spread(numbers: [F64]) -> F64 { (numbers.max() else 0.0) - (numbers.min() else 0.0) }

// Spots all along an SVG path of lines and curves. An arc is taken as a line, since the only ones
// are holes inside a bone.
pub fn follow(drawing: Str) -> List<Spot> {
  words = drawing.words().list()
  var spots = List<Spot>(), pen = Spot {}, next = 0
  while next < words.size {
    command = words[next]
    origin = if command == command.lower_ascii() { pen } else { Spot {} }
    var controls: List<Spot> = if command == "M" { [] } else { [pen] }
    next += if command == "a" { 6 } else { 1 }
    for _ in 0..points_taken(command) {
      first = number(words[next])
      (pen, next) = match command {
        "H" | "h" => (Spot { ..pen, x: origin.x + first }, next + 1)
        "V" | "v" => (Spot { ..pen, y: origin.y + first }, next + 1)
        else => (origin + Spot { x: first, y: number(words[next + 1]) }, next + 2)
      }

      controls.push(pen)
    }

    for step in 0..=16 { spots.push(on_curve(controls, F64(step) / 16.0)) }
  }

  spots
}

fn points_taken(command: Str) -> Int {
  match command {
    "Z" => 0
    "M" | "L" | "l" | "H" | "h" | "V" | "v" | "a" => 1
    "Q" | "q" => 2
    "C" | "c" => 3
    else => panic("only lines and curves can be followed")
  }
}

fn number(word: Str) -> F64 { word.to_float() else panic("a path is missing a number") }

fn on_curve(controls: [Spot], fraction: F64) -> Spot {
  if controls.size == 1 { return controls[0] }
  on_curve(controls[..controls.size - 1], fraction) * (1.0 - fraction)
    + on_curve(controls[1..], fraction) * fraction
}

expect extent(follow("M 2 1 l 8 0 Q 14 3 10 5 Z")) == Spot { x: 10.0, y: 4.0 }
expect extent(follow("M 2 1 h 3 v 2 H 9 V 7 a 1 1 0 1 0 1 0 Z")) == Spot { x: 8.0, y: 6.0 }

// Spots on every path inside an element, in the coordinates that the element itself is placed in.
pub fn outline_of(tab: BrowserTab, selector: Str) -> List<Spot> {
  var spots = follow(tab.attribute(css(selector), "d") else "")
  for child in 1..=tab.count(css("{selector} > *")) {
    spots.append(outline_of(tab, "{selector} > :nth-child({child})"))
  }

  transformed(spots, tab.attribute(css(selector), "transform") else "")
}

pub fn transformed(take spots: List<Spot>, transform: Str) -> List<Spot> {
  for step in reverse transform.split(')').list() {
    (name, some(arguments)) = step.trim().cut('(') else continue
    numbers = arguments.words().list().map(number)
    for edit spot in spots {
      spot = match name {
        "translate" => spot + Spot { x: numbers[0], y: numbers[1] }
        "scale" => spot * numbers[0]
        "rotate" if numbers.size == 1 => turned(spot, numbers[0], Spot {})
        "rotate" => turned(spot, numbers[0], Spot { x: numbers[1], y: numbers[2] })
        else => panic("that transform can't be followed")
      }
    }
  }

  spots
}

fn turned(spot: Spot, degrees: F64, pivot: Spot) -> Spot {
  (sin, cos, arm) = (degrees.to_radians().sin(), degrees.to_radians().cos(), spot - pivot)
  pivot + Spot { x: arm.x * cos - arm.y * sin, y: arm.x * sin + arm.y * cos }
}

expect transformed([Spot { x: 3.0 }], "translate(1 2) scale(2) rotate(90 1 0)")[0].y == 6.0

// The same spots, as one line for each closed shape or rib, leaving out a bone's unseen grip.
pub fn lines_drawn(tab: BrowserTab, selector: Str) -> List<List<Spot>> {
  if tab.attribute(css(selector), "class") == "grip" { return [] }
  drawing = tab.attribute(css(selector), "d") else ""
  var lines = drawing.split('M').list()[1..].map(line => follow("M {line}"))
  for child in 1..=tab.count(css("{selector} > *")) {
    lines.append(lines_drawn(tab, "{selector} > :nth-child({child})"))
  }

  transform = tab.attribute(css(selector), "transform") else ""
  lines.map(line => transformed(line, transform))
}

// Whether a spot is inside a line, taken as closed, or is within `margin` of it.
pub fn reaches(line: [Spot], spot: Spot, margin: F64) -> Bool {
  var is_inside = false
  for at, from in line {
    (side, arm) = (line[(at + 1) % line.size] - from, spot - from)
    if side == Spot {} { continue }
    along = (arm.x * side.x + arm.y * side.y) / (side.x * side.x + side.y * side.y)
    gap = arm - side * along.clamp(0.0, 1.0)
    if gap.x.hypot(gap.y) < margin { return true }
    if (arm.y < 0.0) != (arm.y < side.y) and arm.x < side.x * arm.y / side.y {
      is_inside = not is_inside
    }
  }

  is_inside
}

expect [5.0, 9.5, 10.5].map(x => reaches(follow("M 0 0 h 9 v 9 h -9 Z"), Spot { x, y: 4.0 }, 1.0))
  == [true, true, false]
