// How the heap is made up, and which of its bones are the animal's own.
//
// Each place gets a ladder of five bones, a step apart. Only then is the true bone chosen, from the
// three inner rungs. So it always has a longer and a shorter spare, and since the heap was settled
// first, nothing about the heap says which rung it is.
import ./anatomy { Bone, Figure, Place, Step, place_count }
import ./picks { Picks }

pub const rungs = 5
pub const heap_size = place_count * rungs

// A bone's position in the heap's list.
pub type BoneId = Int where 0 <= it < heap_size
pub type Heap = [Bone; heap_size]

// What the animal is like in one place, and the step of the middle bone on that place's ladder.
pub table Build | middle: Int {
  short         | -4
  ordinary      | 0
  long          | 4
}

pub data Deal { builds: [Build; place_count], picks: Picks }

pub fn Deal.heap(self) -> Heap {
  var heap: Heap = [Bone { shape: :skull, step: 0 }; heap_size]
  for id in 0..heap_size { heap[id] = bone_on_ladder(@builds, id) }

  heap
}

fn bone_on_ladder(builds: [Build; place_count], id: BoneId) -> Bone {
  ladder = id / rungs
  Bone { shape: Place.all[ladder].shape, step: builds[ladder].middle + id % rungs - 2 }
}

// The skeleton that dances.
pub fn Deal.original(self) -> Figure {
  var figure: Figure = [0; place_count]
  for at in 0..place_count { figure[at] = @builds[at].middle + @picks.at(at) }
  figure
}

// The largest skeleton that could have left this heap, which has the top inner rung of each ladder.
pub fn longest_original(heap: Heap) -> Figure {
  var figure: Figure = [0; place_count]
  for at in 0..place_count { figure[at] = heap[at * rungs + rungs - 2].step }
  figure
}

// Where the animal's own bone for this place is in the heap.
pub fn Deal.true_bone(self, place: Place) -> BoneId {
  Int(place) * rungs + 2 + @picks.at(Int(place))
}

// Every original bone is in the heap, and no two places rely on the same one.
pub proof fn originals_are_in_the_heap(deal: Deal, place: Place, other: Place) {
  claim deal.heap()[deal.true_bone(place)].shape == place.shape
  claim deal.heap()[deal.true_bone(place)].step == deal.original()[Int(place)]
  claim place == other or deal.true_bone(place) != deal.true_bone(other)
}

spec fn is_spare(deal: Deal, id: BoneId) -> Bool {
  every place: Place { deal.true_bone(place) != id }
}

// Every place has a spare that's a step longer than the truth, and one that's a step shorter.
pub proof fn spares_lie_on_both_sides(deal: Deal, place: Place) {
  spec (heap, truth) = (deal.heap(), deal.original()[Int(place)])
  claim any id in 0..heap_size {
    is_spare(deal, id) and heap[id].shape == place.shape and heap[id].step == truth + 1
  }

  claim any id in 0..heap_size {
    is_spare(deal, id) and heap[id].shape == place.shape and heap[id].step == truth - 1
  }

  prove is_spare(deal, deal.true_bone(place) + 1) and is_spare(deal, deal.true_bone(place) - 1)
}

// Different picks give the same heap but different answers. So no way of choosing from the heap
// alone, such as taking the middle bone, is right for more than one of a place's three picks.
pub proof fn the_heap_gives_nothing_away(deal: Deal, other: Deal, place: Place) {
  require deal.builds == other.builds
  claim deal.heap() == other.heap()
  claim (deal.original()[Int(place)] == other.original()[Int(place)])
    == (deal.picks.at(Int(place)) == other.picks.at(Int(place)))
}
