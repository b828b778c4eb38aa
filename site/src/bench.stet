// The state of the workbench: what hangs on the chart, and what the player is pointing at.
import ./rules/anatomy { Bone, Place }
import ./rules/chart { Chart, Direction }
import ./rules/deal { BoneId }
import ./game

pub var strung = Chart(game.beast.deal.heap())
pub var current = Place.skull
pub var news = ""

// A bone that's pointed at in the heap is shown on the chart, where a click would hang it.
var pointed_at: BoneId? = none

pub live trial: (BoneId, Place)? = @pointed_at.map(id => (id, @strung.place_for(id, @current)))
pub live shown = with_trial(@strung, @trial)

fn with_trial(take tried: Chart, offer: (BoneId, Place)?) -> Chart {
  if offer is some((id, place)) { _ = tried.hang(id, place) }
  tried
}

pub fn name_of(bone: Bone) -> Text { "{bone.shape.label}, {bone.length().to_fixed(0)} mm" }

pub fn select(place: Place) {
  @current = place
  @news = ""
}

pub fn point_at(id: BoneId?) { @pointed_at = id }

pub fn pick(id: BoneId) { hang(id, @strung.place_for(id, @current)) }

// Filling an empty place moves on to the next one, but changing a bone stays where it is.
fn hang(id: BoneId, place: Place) {
  was_empty = @strung.id_at(place) is none
  @pointed_at = none
  if not @strung.hang(id, place) { return }
  @current = if was_empty { @strung.next_empty(place) else place } else { place }
  @news = "{place.label} hung."
}

pub fn exchange(direction: Direction) {
  if @strung.next_bone(@current, direction) is some(id) { hang(id, @current) }
}

pub fn take_down(place: Place) {
  if @strung.id_at(place) is none { return }
  @strung.take_down(place)
  @current = place
  @news = "{place.label} taken down."
}

pub fn finish() {
  if @strung.figure() is some(figure) { game.compare(figure) }
}

// Makes the bench ready for the game's current animal.
pub fn clear() {
  @strung = Chart(game.beast.deal.heap())
  @pointed_at = none
  select(:skull)
}
