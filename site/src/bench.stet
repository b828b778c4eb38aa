// The state of the workbench: what hangs on the chart, and what the player is pointing at.
import page
import router
import extra/sortable/dragging
import ./motion/layout
import ./motion/point { Point }
import ./motion/staging
import ./rules/anatomy { Bone, Place, place_count }
import ./rules/chart { Chart, Direction }
import ./rules/deal { BoneId }
import ./game
import ./pointing

pub var strung = Chart(game.beast.deal.heap())
pub var current = Place.skull
pub var news = ""

// A bone that's pointed at in the heap is shown on the chart, where a click would hang it.
var pointed_at: BoneId? = none

// A bone that's being dragged, and the place that it would go to if it were let go now.
pub var held: BoneId? = none
var target: Place? = none

// A drag that ends on the bone where it began also sends it a click, which mustn't hang it.
var last_dragged: BoneId? = none

// If the browser sent the latest press to the wrong bone, or to none, this is where it went and the
// bone that it was really on. Its click will go to the same place.
var misdirected: (BoneId?, BoneId)? = none

// The bone that the latest click was wrongly sent to. Stet drops the second half of a double click
// if it goes to another control, but this bone is still there to get it.
var bystander: BoneId? = none

// How many pixels wide the pictures are, which a dragged bone needs so as to keep its size.
pub var picture_pixels = staging.width

pub live drag = dragging.drag<BoneId>(
  on.lift: lift(value),
  on.follow: aim(),
  on.drop: drop(),
  on.cancel: let_go(),
)

pub live trial: (BoneId, Place)? = match @held {
  some(id) => @target.map(place => (id, place))
  none => @pointed_at.map(id => (id, @strung.place_for(id, @current)))
}

pub live shown = with_trial(@strung, @trial)

fn with_trial(take tried: Chart, offer: (BoneId, Place)?) -> Chart {
  if offer is some((id, place)) { _ = tried.hang(id, place) }
  tried
}

pub fn name_of(bone: Bone) -> Text { "{bone.shape.label}, {bone.length().to_fixed(0)} mm" }

pub fn select(place: Place) {
  @current = place
  @news = ""
}

pub fn point_at(id: BoneId?) { @pointed_at = id }

pub fn move_over_heap(event: PointerEvent) {
  if not event.touch { point_at(pointing.bone_at(spot_of(event))) }
}

fn spot_of(event: PointerEvent) -> Point { Point { x: event.client_x, y: event.client_y } }

pub fn pick(id: BoneId) { hang(id, @strung.place_for(id, @current)) }

pub fn click(sent_to: BoneId?, event: PointerEvent) {
  id = if @misdirected.take() is some((wrong, meant)) and wrong == sent_to {
    meant
  } else {
    sent_to else return
  }

  if event.click_count > 1 and sent_to is not none and sent_to == @bystander { return }
  @bystander = if id == sent_to { none } else { sent_to }
  if @last_dragged.take() != id { pick(id) }
}

// Filling an empty place moves on to the next one, but changing a bone stays where it is.
fn hang(id: BoneId, place: Place) {
  was_empty = @strung.id_at(place) is none
  @pointed_at = none
  if not @strung.hang(id, place) { return }
  @current = if was_empty { @strung.next_empty(place) else place } else { place }
  @news = "{place.label} hung."
}

pub fn exchange(direction: Direction) {
  if @strung.next_bone(@current, direction) is some(id) { hang(id, @current) }
}

pub fn take_down(place: Place) {
  if @strung.id_at(place) is none { return }
  @strung.take_down(place)
  @current = place
  @news = "{place.label} taken down."
}

pub fn press(id: BoneId, event: PointerEvent) {
  @last_dragged = none
  @drag.begin(id, event.handle)
}

pub fn press_in_heap(sent_to: BoneId?, event: PointerEvent) {
  @misdirected = none

  // A pointer lands on one of a bone's parts. A screen reader presses the whole, and means it.
  found = if event.target_is_self { none } else { pointing.bone_at(spot_of(event)) }
  id = found else sent_to else return
  if id != sent_to { @misdirected = (sent_to, id) }
  press(id, event)
}

fn lift(id: BoneId) {
  @held = id
  @last_dragged = id
  @picture_pixels = page.rect("#heap")?.width else staging.width
  aim()
}

fn aim() {
  id = @held else return
  @target = if pointer_over("#chart") is some(at) {
    layout.nearest_place(@strung, id, game.staged.camera, at)
  } else {
    none
  }
}

// A bone from the chart is taken down only if it's dropped on the heap. Anywhere else, it stays.
fn drop() {
  id = @held else return
  aim()
  if @target is some(place) {
    hang(id, place)
  } else if pointer_over("#heap") is not none and @strung.place_of(id) is some(place) {
    take_down(place)
  }

  let_go()
}

task cancel_on_escape {
  run while @held is not none

  await Window.wait_for_key("Escape")
  @drag.stop()
  let_go()
}

fn let_go() {
  @held = none
  @target = none
  @pointed_at = none
}

// Where the dragging pointer is in a picture's own coordinates, if it's over that picture.
fn pointer_over(selector: Str) -> Point? {
  box = try page.rect(selector)
  offset = Point { x: @drag.pointer.x - box.x, y: @drag.pointer.y - box.y }
  if not (0.0 <= offset.x <= box.width and 0.0 <= offset.y <= box.height) { return none }
  offset * (staging.width / box.width)
}

// Neither the chart nor an unfinished drill is saved, so they would be lost with the page.
pub fn has_unsaved_work() -> Bool {
  game.phase == :building and @strung.empty_count() < place_count
    or game.is_drilling and game.drill is some(drill) and not drill.done.is_empty()
}

task guard_unsaved_work {
  run while has_unsaved_work()

  await router.ask_before_leaving("Leave your puppet half strung?")
}

pub fn finish() {
  // What dances is what hangs on the chart, however many corrections came before it.
  claim if old game.phase == :building and (old @strung).figure() is some(figure) {
    game.phase == :comparing(figure)
  }

  if @strung.figure() is some(figure) { game.compare(figure) }
}

// Returns from the comparison to the chart as it was left, with no bone being tried on it.
pub fn go_back() {
  claim identical(@strung, old @strung) and @current == old @current

  game.correct()
  @drag.stop()
  let_go()
  @news = ""
}

// Makes the bench ready for the game's current animal.
pub fn clear() {
  @strung = Chart(game.beast.deal.heap())
  @misdirected = none
  let_go()
  select(:skull)
}
