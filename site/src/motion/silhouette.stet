// The rough shape of each bone. It decides how bones pile up, what the stage has to leave room
// for, and where a bone can be picked up.
import ../rules/anatomy { Shape }
import ./point { Point }

// A polygon round a bone that lies along the x axis.
pub fn corners(shape: Shape, length: F64) -> List<Point> {
  pairs: List<(F64, F64)> = match shape {
    :skull => skull.map(((x, y)) => (x * length, y * length))
    :spine => [
      (-8.0, -12.0),
      (length * 0.5, -31.0),
      (length * 0.8, -27.0),
      (length + 2.0, -10.0),
      (length, 28.0),
      (length * 0.85, 42.0),
      (length * 0.55, 38.0),
      (length * 0.3, 10.0),
      (-8.0, 20.0),
    ]
    :neck => band(length, 11.0, 12.0)
    :tail => band(length, 11.0, 9.0)
    :upper_leg | :lower_leg => band(length, 9.0, 13.0)
  }

  pairs.map(((x, y)) => Point { x, y })
}

const skull: List<(F64, F64)> = [
  (-0.15, -0.5), (0.3, -0.5), (0.9, -0.36), (1.02, 0.0), (0.95, 0.32), (0.15, 0.32), (-0.05, 0.0),
]

// A few points that a bone may reach outside that polygon: its horns or its open jaw, or its hoof.
pub fn outliers(shape: Shape, length: F64) -> List<Point> {
  match shape {
    :skull => skull_outliers.map(((x, y)) => Point { x, y } * length)
    :lower_leg => [-15.0, 15.0].map(y => Point { x: length + 15.0, y })
    else => []
  }
}

const skull_outliers: List<(F64, F64)> = [(0.8, -0.46), (1.02, 0.2), (0.95, 0.42), (0.8, 0.64)]

fn band(length: F64, above: F64, below: F64) -> List<(F64, F64)> {
  [(-3.0, -above), (length + 3.0, -above), (length + 3.0, below), (-3.0, below)]
}

// Points all the way round that polygon, no further apart than `spacing`.
pub fn edge(shape: Shape, length: F64, spacing: F64) -> List<Point> {
  polygon = corners(shape, length)
  var points = List<Point>()
  for at, from in polygon {
    side = polygon[(at + 1) % polygon.size] - from
    count = (side.length() / spacing).ceil().to_int_clamped(1, 1000)
    for step in 0..count { points.push(from + side * (F64(step) / F64(count))) }
  }

  points
}
