// Fits an animal's show onto the stage. The dance, the heap and the chart all share one camera, so
// that a bone is the same size wherever it's seen. The camera is set from the heap alone.
import ../rules/anatomy { Figure, Place, place_count }
import ../rules/deal { Heap }
import ./dance { Posture, Routine }
import ./pile { Pile }
import ./point { Point }
import ./pose { Lengths, Pose }
import ./silhouette

// The picture's size, and the height in it of the floor that the puppets stand on.
pub const width = 640.0
pub const height = 500.0
pub const floor = 458.0

// The part of the picture that the curtains leave clear.
const clear_width = 600.0
const clear_height = 410.0

const closest_zoom = 1.25

// `shift` moves a puppet sideways, to center one whose head sticks out further than its tail.
pub data Camera { zoom: F64, shift: F64 }

// Takes a point of a pose to its place in the picture.
pub fn Camera.project(self, point: Point) -> Point {
  Point { x: width / 2.0 + @shift * @zoom, y: floor } + point * @zoom
}

pub fn Camera.svg(self) -> Text {
  "translate({@project(Point {}).svg()}) scale({@zoom.to_fixed(3)})"
}

pub data Staging { camera: Camera, routine: Routine, pile: Pile }

// There has to be room for the largest animal that this heap could have come from to dance, and for
// the largest that could be built from it to stand on the chart.
pub fn stage(heap: Heap, seed: Int) -> Staging {
  routine = dance.routine(seed)
  dancing = reach(pose.lengths_of(deal.longest_original(heap)), routine)
  standing = largest_figures(heap)
    .flat_map(figure => corners(pose.strike(pose.lengths_of(figure), Posture {})))
  var camera = framing(dancing + standing)
  loop {
    piled = pile.pile_up(heap, clear_width / camera.zoom, seed)
    if piled.height * camera.zoom <= clear_height {
      return Staging { camera, routine, pile: piled }
    }

    camera.zoom *= 0.96
  }
}

// The camera for the heap, which is centered on the floor.
pub fn Staging.floor_camera(self) -> Camera { Camera { ..@camera, shift: 0.0 } }

// One camera for puppets that dance beside each other, so that their sizes can be compared.
pub fn camera_for(puppets: [Lengths], routine: Routine) -> Camera {
  framing(puppets.flat_map(lengths => reach(lengths, routine)))
}

// An SVG viewBox that just holds these poses, for a picture that isn't on the stage.
pub fn box_around(poses: [Pose]) -> Text {
  (left, right, top) = extent(poses.flat_map(corners))
  "{left - 10.0} {top - 10.0} {right - left + 20.0} {20.0 - top}"
}

// The closest camera that sees all of these points.
fn framing(points: [Point]) -> Camera {
  (left, right, top) = extent(points)
  zoom = min(closest_zoom, min(clear_width / (right - left), clear_height / -top))
  Camera { zoom, shift: -(left + right) / 2.0 }
}

fn extent(points: [Point]) -> (F64, F64, F64) {
  left = points.map(point => point.x).min() else 0.0
  right = points.map(point => point.x).max() else 0.0
  top = points.map(point => point.y).min() else 0.0
  (left, right, top)
}

// The longest bones that the heap offers, and the same on shorter legs, which tilts the back.
fn largest_figures(heap: Heap) -> List<Figure> {
  var longest: Figure = [-6; place_count], shortest: Figure = [6; place_count]
  for at, place in Place.all {
    for bone in heap.filter(bone => bone.shape == place.shape) {
      longest[at] = max(longest[at], bone.step)
      shortest[at] = min(shortest[at], bone.step)
    }
  }

  var stooping = longest, rearing = longest
  for place in [Place.upper_arm, Place.forearm] { stooping[Int(place)] = shortest[Int(place)] }
  for place in [Place.thigh, Place.shin] { rearing[Int(place)] = shortest[Int(place)] }
  [longest, stooping, rearing]
}

// The corners of a puppet's bones, at each quarter of a beat of the routine.
fn reach(lengths: Lengths, routine: Routine) -> List<Point> {
  var points = List<Point>()
  for tick in 0..64 {
    posture = dance.posture_at(routine, F64(tick) / 4.0 / dance.beats_per_second)
    points.append(corners(pose.strike(lengths, posture)))
  }

  points
}

fn corners(struck: Pose) -> List<Point> {
  struck.parts.flat_map(part => {
    silhouette.corners(part.place.shape, part.rod.length)
      .map(point => part.rod.at(point.x, point.y))
  })
}
