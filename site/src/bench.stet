// The state of the workbench: what hangs on the chart, and what the player is pointing at.
import page
import router
import extra/sortable/dragging
import ./motion/layout
import ./motion/point { Point }
import ./motion/staging
import ./rules/anatomy { Bone, Place, place_count }
import ./rules/chart { Chart, Direction }
import ./rules/deal { BoneId }
import ./game
import ./pointing

pub var strung = Chart(game.beast.deal.heap())
pub var current = Place.skull
pub var news = ""

// A bone that's pointed at in the heap is shown on the chart, where a click would hang it.
var pointed_at: BoneId? = none

// Where the pointer is in the window, if that's what is on the bone, and not the keyboard.
var hovering: Point? = none

// A bone that's being dragged, and the place that it would go to if it were let go now.
pub var held: BoneId? = none
var target: Place? = none

// A drag that ends on the bone where it began also sends it a click, which mustn't hang it.
var last_dragged: BoneId? = none

// The bone, if any, that the browser sent the latest press to, and the one that it was really on.
var pressed: (BoneId?, BoneId)? = none

// The latest click, if it was sent to the wrong bone. Stet drops the second half of a double press
// that goes to another control, but here both halves go to the same one.
var misdirected: PointerEvent? = none

// A finger that rests on a bone of the heap lifts it, but is still tapping until it strays further
// than this. The thousandth allows for how a browser rounds its position.
const tap_pixels = 10.001

// Where such a finger landed, until it strays, and the bone that it has let go of without straying.
var landed: Point? = none
var slow_tap: BoneId? = none

// How many pixels wide the pictures are, which a dragged bone needs so as to keep its size.
pub var picture_pixels = staging.width

pub live drag = dragging.drag<BoneId>(
  on.lift: lift(value),
  on.follow: aim(),
  on.drop: drop(),
  on.cancel: let_go(),
)

pub live trial: (BoneId, Place)? = match @held {
  some(id) => @target.map(place => (id, place))
  none => @pointed_at.map(id => (id, @strung.place_for(id, @current)))
}

pub live shown = with_trial(@strung, @trial)

fn with_trial(take tried: Chart, offer: (BoneId, Place)?) -> Chart {
  if offer is some((id, place)) { _ = tried.hang(id, place) }
  tried
}

pub fn name_of(bone: Bone) -> Text { "{bone.shape.label}, {bone.length().to_fixed(0)} mm" }

pub fn select(place: Place) {
  @current = place
  @news = ""
}

pub fn point_at(id: BoneId?) {
  @pointed_at = id
  @hovering = none
}

pub fn move_over_heap(event: PointerEvent) {
  if event.touch { return }
  @pointed_at = pointing.bone_at(spot_of(event))
  @hovering = spot_of(event)
}

// A bone that scrolls or slides from under the pointer gets no event if another's grip is there.
task watch_resting_pointer {
  run while @hovering is not none

  while @hovering is some(spot) and pointing.bone_at(spot) == @pointed_at {
    _ = await Window.next_frame()
  }

  if @hovering is not none { point_at(none) }
}

fn spot_of(event: PointerEvent) -> Point { Point { x: event.client_x, y: event.client_y } }

pub fn pick(id: BoneId) { hang(id, @strung.place_for(id, @current)) }

pub fn click(sent_to: BoneId?, event: PointerEvent) {
  // A mouse's click goes where its press did, but that of a finger that has slid may go anywhere.
  id = if @pressed.take() is some((press_sent_to, meant))
      and (event.touch or press_sent_to == sent_to) {
    meant
  } else {
    sent_to else return
  }

  if @misdirected is some(first) and is_double_press(first, event) { return }
  @misdirected = if id == sent_to { none } else { event }
  if @last_dragged.take() != id { pick(id) }
}

// Not every browser counts taps.
fn is_double_press(first: PointerEvent, second: PointerEvent) -> Bool {
  is_soon = second.time_stamp - first.time_stamp < 500.0
  is_near = (spot_of(second) - spot_of(first)).length() <= tap_pixels
  second.click_count > 1 or second.touch and is_soon and is_near
}

// Filling an empty place moves on to the next one, but changing a bone stays where it is.
fn hang(id: BoneId, place: Place) {
  was_empty = @strung.id_at(place) is none
  @pointed_at = none
  if not @strung.hang(id, place) { return }
  @current = if was_empty { @strung.next_empty(place) else place } else { place }
  @news = "{place.label} hung."
}

pub fn exchange(direction: Direction) {
  if @strung.next_bone(@current, direction) is some(id) { hang(id, @current) }
}

pub fn take_down(place: Place) {
  if @strung.id_at(place) is none { return }
  @strung.take_down(place)
  @current = place
  @news = "{place.label} taken down."
}

pub fn press(id: BoneId, event: PointerEvent) {
  @last_dragged = none
  if @drag.begin(id, event.handle) {
    @landed = if event.touch and @strung.place_of(id) is none { spot_of(event) } else { none }
  }
}

pub fn press_in_heap(sent_to: BoneId?, event: PointerEvent) {
  // A bone is tried while it has the focus, so a pointer mustn't give it that. The heap prevents a
  // mouse's at each mousedown, since a second button sends no pointerdown.
  if event.touch { event.prevent_default() }
  pointing.focus_heap()
  @pressed = none

  // A pointer lands on one of a bone's parts. A screen reader presses the whole, and means it.
  found = if event.target_is_self { none } else { pointing.bone_at(spot_of(event)) }
  id = found else sent_to else return
  @pressed = (sent_to, id)
  press(id, event)
}

fn lift(id: BoneId) {
  @held = id
  @last_dragged = id
  @picture_pixels = page.rect("#heap")?.width else staging.width
  aim()
}

fn aim() {
  id = @held else return
  if @landed is some(spot) and (drag_spot() - spot).length() > tap_pixels { @landed = none }
  @target = if pointer_over("#chart") is some(at) {
    layout.nearest_place(@strung, id, game.staged.camera, at)
  } else {
    none
  }
}

// A bone from the chart is taken down only if it's dropped on the heap. Anywhere else, it stays.
fn drop() {
  id = @held else return
  aim()
  if @landed is not none {
    @slow_tap = id
  } else if @target is some(place) {
    hang(id, place)
  } else if pointer_over("#heap") is not none and @strung.place_of(id) is some(place) {
    take_down(place)
  }

  let_go()
}

// A phone may send no click after a slow tap, so this hangs its bone, and returns whether it did.
pub fn end_touch() -> Bool {
  id = @slow_tap.take() else return false
  pick(id)
  true
}

task cancel_on_escape {
  run while @held is not none

  await Window.wait_for_key("Escape")
  @drag.stop()
  let_go()
}

fn let_go() {
  @held = none
  @target = none
  @pointed_at = none
}

fn drag_spot() -> Point { Point { x: @drag.pointer.x, y: @drag.pointer.y } }

// Where the dragging pointer is in a picture's own coordinates, if it's over that picture.
fn pointer_over(selector: Str) -> Point? {
  box = try page.rect(selector)
  offset = drag_spot() - Point { x: box.x, y: box.y }
  if not (0.0 <= offset.x <= box.width and 0.0 <= offset.y <= box.height) { return none }
  offset * (staging.width / box.width)
}

// Neither the chart nor an unfinished drill is saved, so they would be lost with the page.
pub fn has_unsaved_work() -> Bool {
  game.phase == :building and @strung.empty_count() < place_count
    or game.is_drilling and game.drill is some(drill) and not drill.done.is_empty()
}

task guard_unsaved_work {
  run while has_unsaved_work()

  await router.ask_before_leaving("Leave your puppet half strung?")
}

pub fn finish() {
  // What dances is what hangs on the chart, however many corrections came before it.
  claim if old game.phase == :building and (old @strung).figure() is some(figure) {
    game.phase == :comparing(figure)
  }

  if @strung.figure() is some(figure) { game.compare(figure) }
}

// Returns from the comparison to the chart as it was left, with no bone being tried on it.
pub fn go_back() {
  claim identical(@strung, old @strung) and @current == old @current

  game.correct()
  @drag.stop()
  let_go()
  @news = ""
}

// Makes the bench ready for the game's current animal.
pub fn clear() {
  @strung = Chart(game.beast.deal.heap())
  @pressed = none
  let_go()
  select(:skull)
}
