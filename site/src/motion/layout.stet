// How the puppet is laid out on the stringing chart.
import ../rules/anatomy { Place, place_count }
import ../rules/chart { Chart }
import ./dance { Posture }
import ./pose { Pose }

// Every empty place is drawn this long, so that the chart suggests no proportions of its own.
const gap_length = 84.0

pub fn lay_out(strung: Chart) -> Pose {
  var lengths = [gap_length; place_count]
  for at, place in Place.all {
    if strung.bone_at(place) is some(bone) { lengths[at] = bone.length() }
  }

  pose.strike(lengths, Posture {})
}
