// How the heap is made up, and which of its bones are the animal's own.
//
// Each place gets a ladder of five bones, a step apart. Only then is the true bone chosen, from the
// three inner rungs. So it always has a longer and a shorter spare, and since the heap was settled
// first, nothing about the heap says which rung it is. A drilled place's ladder has every length,
// so it doesn't even say whether that bone was long or short.
import ./anatomy { Bone, Figure, Place, Step, place_count }
import ./picks { Picks }

const rungs = 5
const drilled_rungs = 13
const largest_heap = (place_count - 1) * rungs + drilled_rungs

// A bone's position in the heap's list, which has one ladder after another.
pub type BoneId = Int where 0 <= it < largest_heap
pub type Heap = List<Bone> where it.size <= largest_heap

// What the animal is like in one place, and the step of the middle bone on that place's ladder.
pub table Build | middle: Int {
  short         | -4
  ordinary      | 0
  long          | 4
}

// The builds are private, since in a drill one of them is a secret.
pub type Deal { builds: [Build; place_count], pub picks: Picks, pub drilled: Place? = none }

pub fn Deal.new(builds: [Build; place_count], picks: Picks) -> Deal { Deal { builds, picks } }

pub spec fn Deal.build(self, place: Place) -> Build { @builds[Int(place)] }

// Where a ladder begins in the heap's list, which is where the one before it ends.
fn foot(ladder: Int, drilled: Place?) -> Int {
  is_past_drilled = drilled is some(place) and Int(place) < ladder
  ladder * rungs + if is_past_drilled { drilled_rungs - rungs } else { 0 }
}

fn ladder_of(id: BoneId, drilled: Place?) -> Int {
  place = drilled else return id / rungs
  if id < foot(Int(place), drilled) { return id / rungs }
  max(Int(place), (id - (drilled_rungs - rungs)) / rungs)
}

fn Deal.lowest_step(self, place: Place) -> Int {
  if @drilled == place { -6 } else { @builds[Int(place)].middle - 2 }
}

pub fn Deal.heap(self) -> Heap {
  claim result.size == if @drilled is none { 40 } else { 48 }

  List.filled_by(foot(place_count, @drilled), id => @bone(id))
}

fn Deal.bone(self, id: BoneId) -> Bone {
  place = Place.all[ladder_of(id, @drilled)]
  Bone { shape: place.shape, step: @lowest_step(place) + id - foot(Int(place), @drilled) }
}

// The skeleton that dances.
pub fn Deal.original(self) -> Figure {
  var figure: Figure = [0; place_count]
  for at in 0..place_count { figure[at] = @builds[at].middle + @picks.at(at) }
  figure
}

// The largest skeleton that could have left this heap, which has the top inner rung of each ladder.
pub fn longest_original(heap: Heap, drilled: Place?) -> Figure {
  var figure: Figure = [0; place_count]
  for at in 0..place_count { figure[at] = heap[foot(at + 1, drilled) - 2].step }
  figure
}

// The smallest has the bottom inner rungs.
pub fn shortest_original(heap: Heap, drilled: Place?) -> Figure {
  var figure: Figure = [0; place_count]
  for at in 0..place_count { figure[at] = heap[foot(at, drilled) + 1].step }
  figure
}

// Where the animal's own bone for this place is in the heap.
pub fn Deal.true_bone(self, place: Place) -> BoneId {
  foot(Int(place), @drilled) + @original()[Int(place)] - @lowest_step(place)
}

// Every original bone is in the heap, and no two places rely on the same one.
pub proof fn originals_are_in_the_heap(deal: Deal, place: Place, other: Place) {
  claim deal.true_bone(place) < deal.heap().size
  claim deal.heap()[deal.true_bone(place)].shape == place.shape
  claim deal.heap()[deal.true_bone(place)].step == deal.original()[Int(place)]
  claim place == other or deal.true_bone(place) != deal.true_bone(other)
}

spec fn is_spare(deal: Deal, id: BoneId) -> Bool {
  every place: Place { deal.true_bone(place) != id }
}

// Every place has a spare that's a step longer than the truth, and one that's a step shorter.
pub proof fn spares_lie_on_both_sides(deal: Deal, place: Place) {
  spec (heap, truth) = (deal.heap(), deal.original()[Int(place)])
  claim any id in 0..heap.size {
    is_spare(deal, id) and heap[id].shape == place.shape and heap[id].step == truth + 1
  }

  claim any id in 0..heap.size {
    is_spare(deal, id) and heap[id].shape == place.shape and heap[id].step == truth - 1
  }

  prove is_spare(deal, deal.true_bone(place) + 1) and is_spare(deal, deal.true_bone(place) - 1)
}

// Different picks give the same heap but different answers. So no way of choosing from the heap
// alone, such as taking the middle bone, is right for more than one of a place's three picks.
pub proof fn the_heap_gives_nothing_away(deal: Deal, other: Deal, place: Place) {
  require deal.builds == other.builds and deal.drilled == other.drilled
  claim deal.heap() == other.heap()
  claim (deal.original()[Int(place)] == other.original()[Int(place)])
    == (deal.picks.at(Int(place)) == other.picks.at(Int(place)))
}

// A drill's heap has each of the thirteen lengths of its bone.
pub proof fn a_drill_has_every_length(deal: Deal, place: Place, step: Step) {
  require deal.drilled == place
  claim deal.heap().has(Bone { shape: place.shape, step })
}

// It's the same heap whether the drilled bone was long or short, and whichever lengths are true.
pub proof fn a_drill_hides_its_bone(deal: Deal, other: Deal, drilled: Place) {
  require deal.drilled == drilled and other.drilled == drilled
  require every place: Place { place == drilled or deal.build(place) == other.build(place) }
  claim deal.heap() == other.heap()
}
