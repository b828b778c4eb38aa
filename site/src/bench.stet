// The state of the workbench: what hangs on the chart, and which place is selected. How the player
// asks for each change is in gestures.stet.
import router
import ./rules/anatomy { Bone, Place, place_count }
import ./rules/chart { Chart, Direction }
import ./rules/deal { BoneId }
import ./game

pub var strung = Chart(game.beast.deal.heap())
pub var current = Place.skull

// What a screen reader is told of the latest change.
pub var news = ""

pub fn name_of(bone: Bone) -> Text { "{bone.shape.label}, {bone.length().to_fixed(0)} mm" }

pub fn select(place: Place) {
  @current = place
  @news = ""
}

// Where a bone goes if the player doesn't say.
pub fn place_for(id: BoneId) -> Place { @strung.place_for(id, @current) }

pub fn pick(id: BoneId) { hang(id, place_for(id)) }

// Filling an empty place moves on to the next one, but changing a bone stays where it is.
pub fn hang(id: BoneId, place: Place) {
  was_empty = @strung.id_at(place) is none
  if not @strung.hang(id, place) { return }
  @current = if was_empty { @strung.next_empty(place) else place } else { place }
  @news = "{place.label} hung."
}

pub fn exchange(direction: Direction) {
  if @strung.next_bone(@current, direction) is some(id) { hang(id, @current) }
}

pub fn take_down(place: Place) {
  if @strung.id_at(place) is none { return }
  @strung.take_down(place)
  @current = place
  @news = "{place.label} taken down."
}

// Neither the chart nor an unfinished drill is saved, so they would be lost with the page.
pub fn has_unsaved_work() -> Bool {
  game.phase == :building and @strung.empty_count() < place_count
    or game.is_drilling and game.drill is some(drill) and not drill.done.is_empty()
}

task guard_unsaved_work {
  run while has_unsaved_work()

  await router.ask_before_leaving("Leave your puppet half strung?")
}

pub fn finish() {
  // What dances is what hangs on the chart, however many corrections came before it.
  claim if old game.phase == :building and (old @strung).figure() is some(figure) {
    game.phase == :comparing(figure)
  }

  if @strung.figure() is some(figure) { game.compare(figure) }
}

// Returns from the comparison to the chart as it was left.
pub fn go_back() {
  claim identical(@strung, old @strung) and @current == old @current

  game.correct()
  @news = ""
}

// Makes the bench ready for the game's current animal.
pub fn clear() {
  @strung = Chart(game.beast.deal.heap())
  select(:skull)
}
