// Puts bones of any lengths into a posture. The puppet faces right, the floor is at y = 0, and the
// middle of the spine is over x = 0.
import ../rules/anatomy { Bone, Figure, Place, place_count }
import ./dance { Leg, Posture }
import ./point { Point, Rod }

// A wooden hoof reaches this far past the end of each leg.
pub const hoof_height = 13.0

// The legs hang from sockets a little below the two ends of the spine.
const hip_socket = Point { x: 6.0, y: 10.0 }
const shoulder_socket = Point { x: -8.0, y: 24.0 }

// If one pair of legs is too short to reach the floor at this slope of the back, it dangles.
const steepest_slope = 0.62

pub type Lengths = [F64; place_count]

pub fn lengths_of(figure: Figure) -> Lengths {
  var lengths = [0.0; place_count]
  for at, place in Place.all {
    lengths[at] = Bone { shape: place.shape, step: figure[at] }.length()
  }

  lengths
}

// A leg's bones are tied in pairs, so each has a twin on the far side.
pub data Part { place: Place, is_far: Bool, rod: Rod }

// The parts are listed from back to front.
pub data Pose { parts: List<Part>, posture: Posture }

pub fn Pose.rod(self, place: Place) -> Rod {
  part = @parts.first_where(part => part.place == place and not part.is_far)
  part?.rod else panic("a pose has every place")
}

pub fn strike(lengths: Lengths, posture: Posture) -> Pose {
  standing_front = front_leg(lengths, Leg {}, is_far: false)
  standing_hind = hind_leg(lengths, Leg {}, is_far: false)
  length = lengths[Int(Place.spine)]
  slope = level_slope(standing_front, standing_hind, length)
  spine = Rod.centered(Point {}, -slope - posture.chest, length)
  hip = spine.at(hip_socket.x, hip_socket.y)
  shoulder = spine.at(length + shoulder_socket.x, shoulder_socket.y)

  parts = moved(hind_leg(lengths, posture.far_hind, is_far: true), hip)
    + moved(front_leg(lengths, posture.far_front, is_far: true), shoulder)
    + trunk(lengths, posture, spine)
    + moved(hind_leg(lengths, posture.near_hind, is_far: false), hip)
    + moved(front_leg(lengths, posture.near_front, is_far: false), shoulder)
  offset = Point { x: posture.slide, y: -lowest(parts) - posture.hop }
  Pose { parts: moved(parts, offset), posture }
}

fn trunk(lengths: Lengths, posture: Posture, spine: Rod) -> List<Part> {
  tail = Rod { start: spine.start, degrees: 200.0 + posture.tail, length: lengths[Int(Place.tail)] }
  neck = Rod { start: spine.end(), degrees: -52.0 - posture.neck, length: lengths[Int(Place.neck)] }
  skull = Rod { start: neck.end(), degrees: 12.0 - posture.head, length: lengths[Int(Place.skull)] }
  [(Place.tail, tail), (Place.neck, neck), (Place.spine, spine), (Place.skull, skull)].map(
    ((place, rod)) => Part { place, is_far: false, rod }
  )
}

fn front_leg(lengths: Lengths, leg: Leg, is_far: Bool) -> List<Part> {
  swing = leg.swing + if is_far { 2.0 } else { -14.0 }
  hanging(lengths, (:upper_arm, swing), (:forearm, swing + 18.0 - leg.bend), is_far)
}

fn hind_leg(lengths: Lengths, leg: Leg, is_far: Bool) -> List<Part> {
  swing = leg.swing + if is_far { 32.0 } else { 16.0 }
  hanging(lengths, (:thigh, swing), (:shin, swing - 40.0 - leg.bend), is_far)
}

// Two bones that hang from the origin, each at an angle forward from straight down.
fn hanging(lengths: Lengths, upper: (Place, F64), lower: (Place, F64), is_far: Bool) -> List<Part> {
  top = Rod { start: Point {}, degrees: 90.0 - upper.1, length: lengths[Int(upper.0)] }
  bottom = Rod { start: top.end(), degrees: 90.0 - lower.1, length: lengths[Int(lower.0)] }
  [Part { place: upper.0, is_far, rod: top }, Part { place: lower.0, is_far, rod: bottom }]
}

// How many degrees the back has to rise from the hips for these two pairs of legs to stand level.
fn level_slope(front: [Part], hind: [Part], spine_length: F64) -> F64 {
  rise = lowest(front) + shoulder_socket.y - lowest(hind) - hip_socket.y
  (rise / spine_length).clamp(-steepest_slope, steepest_slope).asin().to_degrees()
}

fn moved(parts: [Part], offset: Point) -> List<Part> {
  parts.map(part => Part { ..part, rod: part.rod.moved(offset) })
}

fn lowest(parts: [Part]) -> F64 {
  var low = F64.min_value()
  for part in parts {
    low = max(low, max(part.rod.start.y, part.rod.end().y) + hoof_height)
  }

  low
}
