// Fits an animal's show onto the stage. The dance, the heap and the chart all share one camera, so
// that a bone is the same size wherever it's seen. The camera is set from the heap alone.
import ../rules/anatomy { Figure, Place, Shape, place_count }
import ../rules/deal { Heap }
import ./collapse
import ./dance { Posture, Routine }
import ./pile { Pile }
import ./point { Point }
import ./pose { Lengths, Pose }
import ./silhouette

// The picture's size, and the height in it of the floor that the puppets stand on.
pub const width = 640.0
pub const height = 500.0
pub const floor = 458.0

// The part of the picture that the curtains leave clear, apart from its two top corners.
const clear_width = 600.0
const clear_height = 410.0

// How far a side curtain comes into the picture at this y. It's drawn in art/theater.stet.
fn curtain_depth(y: F64) -> F64 { max(18.5, 58.0 - 48.0 * (y / 270.0).powi(2)) }

// This leaves room for a bone's stroke, and for how it moves between the poses that are tried.
const curtain_margin = 3.0

// A drill's pile leaves this much, since a large skull's horns reach past its rough shape.
const pile_margin = 8.0

const closest_zoom = 1.25

// `shift` moves a puppet sideways, to center one whose head sticks out further than its tail.
pub data Camera { zoom: F64, shift: F64 }

// Takes a point of a pose to its place in the picture.
pub fn Camera.project(self, point: Point) -> Point {
  Point { x: width / 2.0 + @shift * @zoom, y: floor } + point * @zoom
}

pub fn Camera.svg(self) -> Text {
  "translate({@project(Point {}).svg()}) scale({@zoom.to_fixed(3)})"
}

pub data Staging { camera: Camera, dance_shift: F64, routine: Routine, pile: Pile }

// A tall pile reaches the top corners, where a curtain could hide a bone, so a drill's is kept
// clear of them. An ordinary heap is spared that, and may have a bone's tip behind one, because a
// link has to keep the heap that it has always had. A drill has no links.
table PileRule | floor_width: F64                | avoids_curtains: Bool {
  linked       | clear_width                     | false
  drilled      | clear_width - 2.0 * pile_margin | true
}

// There has to be room for the largest animal that this heap could have come from to dance, and for
// the largest that could be built from it to stand on the chart. The camera then draws back, if it
// has to, for the pile, and again to keep the dance and its fall clear of the curtains.
pub fn stage(heap: Heap, seed: Int, drilled: Place? = none) -> Staging {
  routine = dance.routine(seed)
  dancing = reach(pose.lengths_of(deal.longest_original(heap, drilled)), routine)
  standing = extremes_on_chart(heap)
    .flat_map(figure => corners(pose.strike(pose.lengths_of(figure), Posture {})))
  framed = framing(dancing + standing)

  rule = if drilled is none { PileRule.linked } else { PileRule.drilled }
  (piled, zoom) = fit_pile(heap, seed, rule, framed.zoom)

  on_stage = extremes_in_dance(heap, drilled).map(pose.lengths_of).flat_map(lengths => {
    dance_poses(lengths, routine, 8) + fall_poses(lengths, routine)
  })

  cleared = clear_of_curtains(Camera { ..framed, zoom }, on_stage)
  camera = Camera { ..framed, zoom: cleared.zoom }
  Staging { camera, dance_shift: cleared.shift, routine, pile: piled }
}

// Piles the heap up afresh, from further back each time, and returns the first pile and zoom to
// fit.
fn fit_pile(heap: Heap, seed: Int, rule: PileRule, closest: F64) -> (Pile, F64) {
  var zoom = closest
  loop {
    piled = pile.pile_up(heap, rule.floor_width / zoom, seed)
    if rule.allows(heap, piled, zoom) { return (piled, zoom) }
    zoom *= 0.96
  }
}

fn PileRule.allows(self, heap: Heap, piled: Pile, zoom: F64) -> Bool {
  piled.height * zoom <= clear_height
    and not (@avoids_curtains and reaches_curtains(heap, piled, zoom))
}

fn reaches_curtains(heap: Heap, piled: Pile, zoom: F64) -> Bool {
  piled.pieces.any(piece => {
    silhouette.corners(heap[piece.id].shape, piece.rod.length).any(corner => {
      seen = Camera { zoom, shift: 0.0 }.project(piece.rod.at(corner.x, corner.y))
      min(seen.x, width - seen.x) < curtain_depth(seen.y) + pile_margin
    })
  })
}

// The camera for the dance, which may be to one side of the chart's, to keep clear of the curtains.
pub fn Staging.dance_camera(self) -> Camera { Camera { ..@camera, shift: @dance_shift } }

// The camera for the heap, which is centered on the floor.
pub fn Staging.floor_camera(self) -> Camera { Camera { ..@camera, shift: 0.0 } }

// One camera for puppets that dance beside each other, so that their sizes can be compared.
pub fn camera_for(puppets: [Lengths], routine: Routine) -> Camera {
  camera = framing(puppets.flat_map(lengths => reach(lengths, routine)))
  clear_of_curtains(camera, puppets.flat_map(lengths => dance_poses(lengths, routine, 8)))
}

// Slides the camera sideways, and draws it back if that isn't enough, to clear the side curtains.
fn clear_of_curtains(take camera: Camera, poses: [Pose]) -> Camera {
  points = poses.flat_map(struck => corners(struck) + placed(struck, silhouette.outliers))
  loop {
    var room_left = width, room_right = width
    for point in points {
      seen = camera.project(point)
      depth = curtain_depth(seen.y) + curtain_margin
      room_left = min(room_left, seen.x - depth)
      room_right = min(room_right, width - depth - seen.x)
    }

    if room_left + room_right >= 0.0 {
      camera.shift += min(max(0.0, -room_left), room_right) / camera.zoom
      return camera
    }

    camera.zoom *= 0.99
  }
}

// An SVG viewBox that just holds these poses, for a picture that isn't on the stage.
pub fn box_around(poses: [Pose]) -> Text {
  (left, right, top) = extent(poses.flat_map(corners))
  "{left - 10.0} {top - 10.0} {right - left + 20.0} {20.0 - top}"
}

// The closest camera that sees all of these points.
fn framing(points: [Point]) -> Camera {
  (left, right, top) = extent(points)
  zoom = min(closest_zoom, min(clear_width / (right - left), clear_height / -top))
  Camera { zoom, shift: -(left + right) / 2.0 }
}

fn extent(points: [Point]) -> (F64, F64, F64) {
  left = points.map(point => point.x).min() else 0.0
  right = points.map(point => point.x).max() else 0.0
  top = points.map(point => point.y).min() else 0.0
  (left, right, top)
}

// The puppets that take the most room on the chart, where any bone of the heap may hang.
fn extremes_on_chart(heap: Heap) -> List<Figure> {
  var longest: Figure = [-6; place_count], shortest: Figure = [6; place_count]
  for at, place in Place.all {
    for bone in heap.filter(bone => bone.shape == place.shape) {
      longest[at] = max(longest[at], bone.step)
      shortest[at] = min(shortest[at], bone.step)
    }
  }

  tilted(longest, shortest)
}

// The puppets that take the most room in the first dance, of those that could have left this heap.
fn extremes_in_dance(heap: Heap, drilled: Place?) -> List<Figure> {
  tilted(deal.longest_original(heap, drilled), deal.shortest_original(heap, drilled))
}

// The longest figure, and the same with either pair of legs at its shortest, which tilts the back.
fn tilted(longest: Figure, shortest: Figure) -> List<Figure> {
  var stooping = longest, rearing = longest
  for place in [Place.upper_arm, Place.forearm] { stooping[Int(place)] = shortest[Int(place)] }
  for place in [Place.thigh, Place.shin] { rearing[Int(place)] = shortest[Int(place)] }
  [longest, stooping, rearing]
}

// A puppet's poses all through the routine, which has 16 beats.
fn dance_poses(lengths: Lengths, routine: Routine, per_beat: Int) -> List<Pose> {
  List.filled_by(16 * per_beat, tick => {
    seconds = F64(tick) / F64(per_beat) / dance.beats_per_second
    pose.strike(lengths, dance.posture_at(routine, seconds))
  })
}

// Its poses as it falls. The strings are cut after a whole number of seconds.
fn fall_poses(lengths: Lengths, routine: Routine) -> List<Pose> {
  List
    .filled_by(8, second => pose.strike(lengths, dance.posture_at(routine, F64(second))))
    .flat_map(
      standing => List.filled_by(7, tick => collapse.fallen(standing, 0.15 * F64(tick + 1)))
    )
}

// The corners of a puppet's bones, at each quarter of a beat of the routine.
fn reach(lengths: Lengths, routine: Routine) -> List<Point> {
  dance_poses(lengths, routine, 4).flat_map(corners)
}

fn corners(struck: Pose) -> List<Point> { placed(struck, silhouette.corners) }

// Takes some points of each bone's own drawing to where they are in this pose.
fn placed(struck: Pose, points_of: fn(Shape, F64) -> List<Point>) -> List<Point> {
  struck.parts.flat_map(part => {
    points_of(part.place.shape, part.rod.length).map(point => part.rod.at(point.x, point.y))
  })
}
