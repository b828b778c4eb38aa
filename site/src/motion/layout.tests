import random
import ../rules/animal
import ./silhouette

const camera = Camera { zoom: 0.9, shift: -30.0 }

// Calls `check` on each chart that a player passes through as they hang bones at random.
fn on_many_charts(check: fn(Chart)) {
  for number in 1..=60 {
    var strung = Chart(animal.invent(number).deal.heap()), rng = random.new(number)
    for _ in 0..24 {
      check(strung)
      id = rng.below(40)
      expect strung.hang(id, strung.place_for(id, Place.all[rng.below(8)]))
    }
  }
}

// Drops a bone from the heap that would fit this place.
fn drop_at(strung: Chart, place: Place, dropped: Point) -> Place? {
  id = try List
    .filled_by(40, id => id)
    .first_where(id => strung.fits(id, place) and strung.place_of(id) is none)
  nearest_place(strung, id, camera, dropped)
}

fn spots_along(part: Part) -> List<Point> {
  List.filled_by(21, step => part.rod.at(part.rod.length * F64(step) / 20.0))
}

// The knob at the end of a leg bone is about 8 mm in radius.
fn may_cover(part: Part, spot: Point) -> Bool {
  spots_along(part).any(near => (near - spot).length() < 8.0)
}

test "a bone that's dropped on any part of a place goes there, unless another is in front of it" {
  on_many_charts(strung => {
    drawn =
      lay_out(strung).parts.filter(part => not part.is_far or strung.id_at(part.place) is not none)
    for at, part in drawn {
      for spot in spots_along(part) {
        found = drop_at(strung, part.place, camera.project(spot))
        expect found == part.place
          or drawn[at + 1..].any(front => found == front.place and may_cover(front, spot))
      }
    }
  })
}

test "a bone that's dropped on any part of a place's tag goes there" {
  on_many_charts(strung => {
    for place in Place.all {
      for (x, y) in [(0.0, 0.0), (-49.0, -12.0), (49.0, -12.0), (-49.0, 12.0), (49.0, 12.0)] {
        expect drop_at(strung, place, tag_position(place) + Point { x, y }) == place
      }
    }
  })
}

test "a hung bone that's put down anywhere that it can be picked up stays in its place" {
  on_many_charts(strung => {
    for part in lay_out(strung).parts {
      id = strung.id_at(part.place) else continue
      for spot in silhouette.edge(part.place.shape, part.rod.length, 10.0) {
        dropped = camera.project(part.rod.at(spot.x, spot.y))
        expect nearest_place(strung, id, camera, dropped) == part.place
      }
    }
  })
}
