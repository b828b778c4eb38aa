// The state of the workbench: what hangs on the chart, and which place is selected. How the player
// asks for each change is in gestures.stet.
import ./rules/anatomy { Bone, Place }
import ./rules/chart { Chart, Direction }
import ./rules/deal { BoneId, Heap }

// It has no bones until the first curtain rises.
pub var strung = Chart([])
pub var current = Place.skull

// What a screen reader is told of the latest change.
pub var news = ""

pub fn name_of(bone: Bone) -> Text { "{bone.shape.label}, {bone.length().to_fixed(0)} mm" }

pub fn start(heap: Heap) {
  @strung = Chart(heap)
  select(:skull)
}

pub fn select(place: Place) {
  @current = place
  forget_news()
}

pub fn forget_news() { @news = "" }

// Where a bone goes if the player doesn't say.
pub fn place_for(id: BoneId) -> Place { @strung.place_for(id, @current) }

pub fn pick(id: BoneId) { hang(id, place_for(id)) }

// Filling an empty place moves on to the next one, but changing a bone stays where it is.
pub fn hang(id: BoneId, place: Place) {
  was_empty = @strung.id_at(place) is none
  if not @strung.hang(id, place) { return }
  @current = if was_empty { @strung.next_empty(place) else place } else { place }
  @news = "{place.label} hung."
}

pub fn exchange(direction: Direction) {
  if @strung.next_bone(@current, direction) is some(id) { hang(id, @current) }
}

pub fn take_down(place: Place) {
  if @strung.id_at(place) is none { return }
  @strung.take_down(place)
  @current = place
  @news = "{place.label} taken down."
}
