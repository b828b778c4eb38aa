// How the puppet is laid out on the stringing chart.
import ../rules/anatomy { Place, place_count }
import ../rules/chart { Chart }
import ../rules/deal { BoneId }
import ./dance { Posture }
import ./point { Point }
import ./pose { Pose }
import ./staging { Camera }

// Every empty place is drawn this long, so that the chart suggests no proportions of its own.
const gap_length = 84.0

pub fn lay_out(strung: Chart) -> Pose {
  var lengths = [gap_length; place_count]
  for at, place in Place.all {
    if strung.bone_at(place) is some(bone) { lengths[at] = bone.length() }
  }

  pose.strike(lengths, Posture {})
}

// The middle of the tag that names a place, in the chart's picture.
pub table tag_position(place: Place) -> Point {
  :tail      => Point { x: 100.0, y: 88.0 }
  :spine     => Point { x: 246.0, y: 88.0 }
  :neck      => Point { x: 394.0, y: 88.0 }
  :skull     => Point { x: 540.0, y: 88.0 }
  :thigh     => Point { x: 100.0, y: 473.0 }
  :shin      => Point { x: 220.0, y: 473.0 }
  :forearm   => Point { x: 420.0, y: 473.0 }
  :upper_arm => Point { x: 540.0, y: 473.0 }
}

// The place that a bone would go to if it were dropped at this point of the chart's picture.
pub fn nearest_place(strung: Chart, id: BoneId, camera: Camera, dropped: Point) -> Place? {
  laid = lay_out(strung)
  Place.all
    .filter(place => strung.fits(id, place))
    .min_by(place => (camera.project(laid.rod(place).middle()) - dropped).length().to_int_clamped())
}
