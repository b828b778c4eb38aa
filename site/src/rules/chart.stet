// The stringing chart, on which the player hangs bones from the heap.
import ./anatomy { Bone, Figure, Place, place_count }
import ./deal { BoneId, Heap }

pub type Chart { pub readonly bones: Heap, hung: [BoneId?; place_count] }
  // Each bone fills at most one place.
  claim every a in 0..place_count {
    every b in 0..place_count { a == b or @hung[a] is none or @hung[a] != @hung[b] }
  }
  // A place only ever holds a bone from the heap, of its own shape.
  claim every at in 0..place_count {
    if @hung[at] is some(id) { id < @bones.size and @bones[id].shape == Place.all[at].shape }
  }

pub type Direction = shorter | longer

pub fn Chart.new(bones: Heap) -> Chart {
  claim result.bones == bones and (every place: Place { result.id_at(place) is none })

  Chart { bones, hung: [none; place_count] }
}

pub fn Chart.id_at(self, place: Place) -> BoneId? { @hung[Int(place)] }

pub fn Chart.bone_at(self, place: Place) -> Bone? {
  claim if @id_at(place) is some(id) { result == @bones[id] } else { result is none }

  @bones[try @id_at(place)]
}

// Where a bone hangs, or none if it's in the heap.
pub fn Chart.place_of(self, id: BoneId) -> Place? {
  claim every place: Place { (result == place) == (@id_at(place) == id) }

  Place.all.first_where(place => @id_at(place) == id)
}

pub fn Chart.fits(self, id: BoneId, place: Place) -> Bool { @bones[id].shape == place.shape }

pub fn Chart.empty_count(self) -> Int { @hung.count(id => id is none) }

// Hangs a bone, or returns false if it's the wrong shape. Whatever hung there goes to where this
// bone came from, which is either the heap or another place.
pub fn Chart.hang(edit self, id: BoneId, place: Place) -> Bool {
  claim result == (@bones[id].shape == place.shape) and @bones == old @bones
  claim if result { @id_at(place) == id } else { identical(self, old self) }
  claim every other: Place {
    if result and other != place {
      @id_at(other)
        == if (old self).id_at(other) == id {
          (old self).id_at(place)
        } else {
          (old self).id_at(other)
        }
    }
  }

  if not @fits(id, place) { return false }
  displaced = @id_at(place)
  if @place_of(id) is some(source) { @hung[Int(source)] = displaced }
  @hung[Int(place)] = id
  true
}

pub fn Chart.take_down(edit self, place: Place) {
  claim @id_at(place) is none and @bones == old @bones
  claim every other: Place { other == place or @id_at(other) == (old self).id_at(other) }

  @hung[Int(place)] = none
}

// The bone in the heap that's next shorter or next longer than the one in this place.
pub fn Chart.next_bone(self, place: Place, direction: Direction) -> BoneId? {
  claim if result is some(id) { @gain(id, place, direction) is not none }

  // Longer never gives a shorter bone, nor Shorter a longer one, and neither robs another place.
  claim if result is some(id) and @id_at(place) is some(hung) {
    (@bones[id].step > @bones[hung].step) == (direction == :longer)
      and @bones[id].step != @bones[hung].step
      and (every other: Place { @id_at(other) != id })
  }

  claim every other in 0..@bones.size {
    if @gain(other, place, direction) is some(gain) {
      result is some(id) and (@gain(id, place, direction) else 0) <= gain
    }
  }

  var nearest: BoneId? = none, least = 0
  for id in 0..@bones.size {
    invariant if nearest is some(best) { @gain(best, place, direction) == least }

    gain = @gain(id, place, direction) else continue
    if nearest is none or gain < least { (nearest, least) = (some(id), gain) }
  }

  nearest
}

// How many steps this bone would move a place in that direction, if it's free and would do so.
fn Chart.gain(self, id: BoneId, place: Place, direction: Direction) -> Int? {
  current = try @bone_at(place)
  if not @fits(id, place) or @place_of(id) is not none { return none }
  difference = @bones[id].step - current.step
  gain = if direction == :longer { difference } else { -difference }
  if gain > 0 { gain } else { none }
}

// Where a bone goes if the player doesn't say: the place that they're working on if it fits there,
// or else an empty place that it fits, or else the first that it fits.
pub fn Chart.place_for(self, id: BoneId, current: Place) -> Place {
  claim @fits(id, result)
  claim if @fits(id, current) { result == current }

  if @fits(id, current) { return current }
  Place.all.first_where(place => @fits(id, place) and @id_at(place) is none)
    else first_place_of_shape(@bones[id])
}

fn first_place_of_shape(bone: Bone) -> Place {
  Place.all.first_where(place => place.shape == bone.shape) else panic("every shape has a place")
}

// The first empty place after this one, going round to the start.
pub fn Chart.next_empty(self, after: Place) -> Place? {
  Place.all.first_where(place => Int(place) > Int(after) and @id_at(place) is none)
    else Place.all.first_where(place => @id_at(place) is none)
}

// The lengths on the chart, once it's full. This is all that the score is given.
pub fn Chart.figure(self) -> Figure? {
  claim (result is none) == (any place: Place { @id_at(place) is none })
  claim if result is some(figure) {
    every place: Place {
      @bone_at(place) == Bone { shape: place.shape, step: figure[Int(place)] }
    }
  }

  var figure: Figure = [0; place_count]
  for at, place in Place.all { figure[at] = (try @bone_at(place)).step }
  figure
}

// Two charts with bones of equal shape and length make the same skeleton, whichever copies they
// use.
pub proof fn equal_bones_are_interchangeable(one: Chart, other: Chart) {
  require every place: Place { one.bone_at(place) == other.bone_at(place) }
  claim one.figure() == other.figure()
}
