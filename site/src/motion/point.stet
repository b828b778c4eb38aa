// A position or an offset in a drawing. The y axis points down, so angles turn clockwise.
pub data Point { x: F64 = 0.0, y: F64 = 0.0 }
pub Point is vector

pub fn Point.length(self) -> F64 { @x.hypot(@y) }

pub fn Point.turned(self, degrees: F64) -> Point {
  (sin, cos) = (degrees.to_radians().sin(), degrees.to_radians().cos())
  Point { x: @x * cos - @y * sin, y: @x * sin + @y * cos }
}

// The pair of numbers that SVG's paths and transforms take.
pub fn Point.svg(self) -> Text { "{@x.to_fixed(1)} {@y.to_fixed(1)}" }

// Where a bone lies. It's drawn along the x axis from the origin, and then moved here.
pub data Rod { start: Point, degrees: F64, length: F64 }

// Takes a point of the bone's own drawing to where it is on the stage.
pub fn Rod.at(self, along: F64, across: F64 = 0.0) -> Point {
  @start + Point { x: along, y: across }.turned(@degrees)
}

pub fn Rod.end(self) -> Point { @at(@length) }
pub fn Rod.middle(self) -> Point { @at(@length / 2.0) }
pub fn Rod.moved(self, offset: Point) -> Rod { Rod { ..self, start: @start + offset } }

pub fn Rod.centered(middle: Point, degrees: F64, length: F64) -> Rod {
  Rod { start: middle - Point { x: length / 2.0 }.turned(degrees), degrees, length }
}

expect Rod { start: Point { x: 1.0, y: 2.0 }, degrees: 90.0, length: 10.0 }.end().svg()
  == "1.0 12.0"
