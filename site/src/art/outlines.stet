// The outlines of the bones, as SVG paths that run along the x axis from 0 to the bone's length.
// A string of vertebrae has the same number at every length, so counting them is no help.
import math { tau }
import ../motion/point { Point }
import ../rules/animal { Ridge, TailTip }

const neck_vertebrae = 6
const spine_vertebrae = 11
const tail_vertebrae = 9

pub fn upper_leg(length: F64) -> Text {
  (middle, end) = (length / 2.0, length - 10.0)
  "M 10 -3.8 Q {middle} -1.8 {end} -3.8 c 3 -7.5 14 -4.5 9.5 3.8 c 4.5 8.3 -6.5 11.3 -9.5 3.8"
    + " Q {middle} 1.8 10 3.8 c -3 7.5 -14 4.5 -9.5 -3.8 c -4.5 -8.3 6.5 -11.3 9.5 -3.8 Z"
}

// Two thin bones, which are joined at both ends.
pub fn lower_leg(length: F64) -> Text {
  (middle, end) = (length / 2.0, length - 7.0)
  "M 1 -6.5 q 4 -0.5 7 2 Q {middle} -9 {end} -3.2 q 4 -2.5 7 -1.5 q 2 4.7 0 9.4 q -3 1 -7 -1.5"
    + " Q {middle} 5 8 4.5 q -3 2.5 -7 2 q -3.5 -6.5 0 -13 Z"
    + " M 10 0 Q {middle} 1.8 {end - 3.0} -0.2 Q {middle} -5 10 0 Z"
}

// One vertebra, shaped like a spool, with a thorn that rises from its top.
fn vertebra(from: Point, to: Point, radius: F64, thorn: F64) -> Text {
  (span, degrees) = ((to - from).length(), (to.y - from.y).atan2(to.x - from.x).to_degrees())
  rod = point.Rod { start: from, degrees, length: span }
  (left, right) = (0.5, span - 0.5)
  (middle, foot) = (span / 2.0, min(span * 0.3, 4.0))
  "M {rod.at(left, -radius).svg()} L {rod.at(middle - foot, -radius * 0.75).svg()}"
    + " Q {rod.at(middle - foot - 3.0, -radius - thorn * 1.9).svg()} {rod.at(middle + foot, -radius * 0.75).svg()}"
    + " L {rod.at(right, -radius).svg()} Q {rod.at(right + 1.5).svg()} {rod.at(right, radius).svg()}"
    + " Q {rod.at(middle, radius * 0.35).svg()} {rod.at(left, radius).svg()}"
    + " Q {rod.at(left - 1.5).svg()} {rod.at(left, -radius).svg()} Z "
}

// A point on a bone that arches by `rise` in the middle.
fn on_arch(length: F64, fraction: F64, rise: F64) -> Point {
  Point { x: length * fraction, y: -4.0 * rise * fraction * (1.0 - fraction) }
}

fn fractions(index: Int, count: Int) -> (F64, F64) {
  (F64(index) / F64(count), F64(index + 1) / F64(count))
}

pub fn neck(length: F64) -> Text {
  var path = ""
  for index in 0..neck_vertebrae {
    (from, to) = fractions(index, neck_vertebrae)
    sag = -length * 0.05
    path += vertebra(on_arch(length, from, sag), on_arch(length, to, sag), 7.5 - 2.0 * from, 5.0)
  }

  path
}

fn on_spine(length: F64, fraction: F64) -> Point { on_arch(length, fraction, 9.0) }

// The spine runs from the hips to the shoulders.
pub fn spine(length: F64, ridge: Ridge) -> Text {
  var path = ""
  for index in 0..spine_vertebrae {
    (from, to) = fractions(index, spine_vertebrae)
    middle = (from + to) / 2.0
    thorn = match ridge {
      :low => 7.0
      :humped => 4.0 + 110.0 * middle.powi(3) * (1.0 - middle)
      :sailed => 4.0 + 72.0 * middle * (1.0 - middle)
    }

    path += vertebra(on_spine(length, from), on_spine(length, to), 5.5, thorn)
  }

  path
}

// The ribs are lines, to be stroked. `lean` moves their tips, which sets the far side's apart.
pub fn ribs(length: F64, lean: F64) -> Text {
  var path = ""
  for index, depth in [24.0, 35.0, 43.0, 47.0, 46.0, 39.0] {
    top = on_spine(length, (4.5 + F64(index)) / F64(spine_vertebrae))
    path += "M {top.svg()} c -11 {depth * 0.3} {lean - 12.0} {depth * 0.8} {lean - 1.0} {depth} "
  }

  path
}

// The pelvis at one end of the spine, and the shoulder blade at the other.
pub fn girdles(length: F64) -> Text {
  "M -7 -2 C -2 -11 14 -14 25 -10 C 27 -2 19 4 14 8 C 14 17 4 21 -4 19 C -11 17 -10 10 -5 7 Z"
    + " M -3 12 a 2.6 2.6 0 1 0 0.1 -0.1 Z"
    + " M {length - 27.0} -3 q 9 -10 21 -5 q -2 16 3 30 q -4 6 -10 3 q -3 -15 -14 -28 Z"
}

// The tail is drawn from its root, which is upside down on a puppet that faces right. `wave`, from
// -1 to 1, ripples it without moving its ends.
pub fn tail(length: F64, wave: F64) -> Text {
  var path = ""
  for index in 0..tail_vertebrae {
    (from, to) = fractions(index, tail_vertebrae)
    (root, tip) = (on_tail(length, from, wave), on_tail(length, to, wave))
    path += vertebra(tip, root, 5.6 - 3.6 * from, 4.0 * (1.0 - from))
  }

  path
}

fn on_tail(length: F64, fraction: F64, wave: F64) -> Point {
  ripple = Point { y: length * 0.05 * wave * (fraction * tau).sin() }
  on_arch(length, fraction, length * 0.06) + ripple
}

pub fn tail_tip(length: F64, tip: TailTip) -> Text {
  "M {length} 0 " + match tip {
    :pointed => "l -15 -7 q 3 7 0 14 Z"
    :clubbed => "c 0 -7 -5 -9 -9 -8 c -9 0 -9 16 0 16 c 4 1 9 -1 9 -8 Z"
    :spiked => "l -7 -2.5 l 4 -9 l -8 8 l -1 -9 l -5 12.5 l 5 12.5 l 1 -9 l 8 8 l -4 -9 Z"
  }
}
