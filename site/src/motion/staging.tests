import random
import ../rules/animal
import ../rules/chart { Chart }
import ../rules/deal { Deal }
import ./layout
import ../testing/samples { drill_deal }

fn is_in_picture(camera: Camera, point: Point) -> Bool {
  seen = camera.project(point)
  0.0 <= seen.x <= width and 20.0 <= seen.y <= height
}

// An ordinary round's deal, or else a drill's, whose bone and side go by the animal's number.
fn deal_for(number: animal.Number, is_drill: Bool) -> Deal {
  if not is_drill { return animal.invent(number).deal }
  drill_deal(number, Place.all[number % 8], if number % 16 < 8 { 5 } else { -5 })
}

test "every bone lands once, inside the picture, and clear of the others" {
  number = each(1..=25)
  dealt = deal_for(number, each(false, true))
  heap = dealt.heap()
  staged = stage(heap, number, drilled: dealt.drilled)
  pieces = staged.pile.pieces
  expect pieces.map(piece => piece.id).sorted() == List.filled_by(heap.size, id => id)
  for piece in pieces {
    expect piece.rod.length == heap[piece.id].length()
    for corner in silhouette.corners(heap[piece.id].shape, piece.rod.length) {
      expect is_in_picture(staged.floor_camera(), piece.rod.at(corner.x, corner.y))
    }

    expect pieces.count(other => (other.rod.middle() - piece.rod.middle()).length() < 15.0) == 1
  }
}

test "the original stays in the picture as it dances" {
  number = each(1..=60)
  dealt = deal_for(number, each(false, true))
  staged = stage(dealt.heap(), number, drilled: dealt.drilled)
  points = reach(pose.lengths_of(dealt.original()), staged.routine)
  expect points.all(point => is_in_picture(staged.dance_camera(), point))
}

test "whatever the player builds stays in the picture, on the chart and as it dances" {
  number = each(1..=25)
  dealt = deal_for(number, each(false, true))
  heap = dealt.heap()
  staged = stage(heap, number, drilled: dealt.drilled)
  var rng = random.new(number)
  for _ in 0..12 {
    // The longest and the shortest bones are the ones that might not fit.
    var figure: Figure = [0; place_count]
    for at, place in Place.all {
      steps = heap.filter(bone => bone.shape == place.shape).map(bone => bone.step).sorted()
      figure[at] = if rng.chance(0.7) { steps[steps.size - 1] } else { steps[0] }
    }

    lengths = pose.lengths_of(figure)
    expect corners(pose.strike(lengths, Posture {}))
      .all(point => is_in_picture(staged.camera, point))
    camera = camera_for([lengths], staged.routine)
    expect reach(lengths, staged.routine).all(point => is_in_picture(camera, point))
  }
}

test "a chart stays in the picture while it's only partly filled" {
  number = each(1..=25)
  dealt = deal_for(number, each(false, true))
  heap = dealt.heap()
  camera = stage(heap, number, drilled: dealt.drilled).camera
  var strung = Chart(heap), rng = random.new(number)
  for _ in 0..30 {
    expect corners(layout.lay_out(strung)).all(point => is_in_picture(camera, point))
    id = rng.below(heap.size)
    expect strung.hang(id, strung.place_for(id, Place.all[rng.below(8)]))
  }
}

// A puppet could be kept from the curtains by making it tiny.
test "clearing the curtains takes under a tenth of a puppet's size" (
  number: animal.Number,
  rebuilt: Figure,
) {
  routine = dance.routine(number)
  puppets = [pose.lengths_of(animal.invent(number).deal.original()), pose.lengths_of(rebuilt)]
  filling = framing(puppets.flat_map(lengths => reach(lengths, routine)))
  expect camera_for(puppets, routine).zoom > 0.9 * filling.zoom
}
