// The bones that an animal is made of, and the places where they go.

// Lengths go up in steps of 15%, and step 0 is the length in an ordinary animal. A ratio between
// two lengths is then a difference between two whole numbers, so the rules need no rounding.
pub type Step = Int where -6 <= it <= 6

pub const step_ratio = 1.15

pub table Shape | label: Str       | ordinary_length: F64 {
  skull         | "Skull"          | 66.0
  neck          | "Neck"           | 74.0
  spine         | "Spine"          | 135.0
  tail          | "Tail"           | 90.0
  upper_leg     | "Upper leg bone" | 64.0
  lower_leg     | "Lower leg bone" | 64.0
}

// The front and hind legs take bones of the same shapes, so those can be mixed up.
pub table Place | label: Str  | shape: Shape {
  skull         | "Skull"     | :skull
  neck          | "Neck"      | :neck
  spine         | "Spine"     | :spine
  tail          | "Tail"      | :tail
  upper_arm     | "Upper arm" | :upper_leg
  forearm       | "Forearm"   | :lower_leg
  thigh         | "Thigh"     | :upper_leg
  shin          | "Shin"      | :lower_leg
}

pub const place_count = 8

// A bone has nothing but its shape and its length, so nothing can tell an original from a spare.
pub data Bone { shape: Shape, step: Step }

// The lengths of a whole skeleton, in the order of Place.all.
pub type Figure = [Step; place_count]

// How many times as long something is after growing by this many steps.
pub fn growth(steps: F64) -> F64 { step_ratio.pow(steps) }

// The length in millimeters, which are also the units of the drawings.
pub fn Bone.length(self) -> F64 { @shape.ordinary_length * growth(F64(@step)) }

expect Place.all.size == place_count
expect Bone { shape: :tail, step: 0 }.length() == 90.0
expect Bone { shape: :tail, step: 2 }.length().is_near(119.025, 0.001)
expect Bone { shape: :spine, step: -1 }.length().is_near(117.391, 0.001)
