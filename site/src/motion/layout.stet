// How the puppet is laid out on the stringing chart, and what a point of a picture is on.
import ../rules/anatomy { Place, place_count }
import ../rules/chart { Chart }
import ../rules/deal { BoneId }
import ./dance { Posture }
import ./point { Point }
import ./pose { Part, Pose }
import ./staging { Camera }

// Every empty place is drawn this long, so that the chart suggests no proportions of its own.
const gap_length = 84.0

pub fn lay_out(strung: Chart) -> Pose {
  var lengths = [gap_length; place_count]
  for at, place in Place.all {
    if strung.bone_at(place) is some(bone) { lengths[at] = bone.length() }
  }

  pose.strike(lengths, Posture {})
}

// The middle of the tag that names a place, in the chart's picture.
pub table tag_position(place: Place) -> Point {
  :tail      => Point { x: 100.0, y: 88.0 }
  :spine     => Point { x: 246.0, y: 88.0 }
  :neck      => Point { x: 394.0, y: 88.0 }
  :skull     => Point { x: 540.0, y: 88.0 }
  :thigh     => Point { x: 100.0, y: 473.0 }
  :shin      => Point { x: 220.0, y: 473.0 }
  :forearm   => Point { x: 420.0, y: 473.0 }
  :upper_arm => Point { x: 540.0, y: 473.0 }
}

pub const tag_size = Point { x: 100.0, y: 26.0 }

// A leg bone is drawn about this far to each side of its middle line, and can be grasped this far.
const drawn_reach = 5.0
const grip_reach = 14.0

// The place that a bone would go to if it were dropped at this point of the chart's picture. That's
// the one whose bone or tag is nearest, or the one in front if two legs cross there.
pub fn nearest_place(strung: Chart, id: BoneId, camera: Camera, dropped: Point) -> Place? {
  // An empty place is drawn without its twin on the far side.
  front_to_back = lay_out(strung).parts
    .filter(part => strung.fits(id, part.place))
    .filter(part => not part.is_far or strung.id_at(part.place) is not none)
    .reversed()

  // A hung bone that's put down where it could be picked up stays, whatever else is near.
  own = front_to_back.filter(part => strung.id_at(part.place) == id)
  if own.any(part => distance_to_bone(dropped, part, camera, grip_reach) == 0) {
    return strung.place_of(id)
  }

  nearest = try front_to_back.min_by(part => {
    min(distance_to_bone(dropped, part, camera, drawn_reach), distance_to_tag(dropped, part.place))
  })

  nearest.place
}

fn distance_to_bone(dropped: Point, part: Part, camera: Camera, reach: F64) -> Int {
  offset = (dropped - camera.project(part.rod.middle())).turned(-part.rod.degrees)
  distance_to_box(offset, Point { x: part.rod.length + 2.0 * reach, y: 2.0 * reach } * camera.zoom)
}

fn distance_to_tag(dropped: Point, place: Place) -> Int {
  distance_to_box(dropped - tag_position(place), tag_size)
}

// How far outside a box of this size a point is, given its offset from the box's middle.
fn distance_to_box(offset: Point, size: Point) -> Int {
  (x, y) = (offset.x.abs() - size.x / 2.0, offset.y.abs() - size.y / 2.0)
  max(x, 0.0).hypot(max(y, 0.0)).ceil().to_int_clamped()
}
