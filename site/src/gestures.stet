// Interprets the mouse, a finger and the keyboard at the bench, whose own rules are in bench.stet.
// The views only pass their events here. Each gesture runs down this file, in this order:
//
//   Pointing, or the Tab key   hover or focus, look_away
//   A click, or a quick tap    press_heap, click
//   A drag                     press_heap or press_hung_bone, lift, aim, drop
//   A slow tap                 press_heap, lift, aim, drop, end_touch
import extra/sortable/dragging
import ./bench
import ./game
import ./motion/layout
import ./motion/point { Point }
import ./motion/staging
import ./pointing
import ./rules/anatomy { Place }
import ./rules/chart { Chart, Direction }
import ./rules/deal { BoneId }

// What the player is doing with a bone, which is only ever one of these. A slow tap is `released`
// from when its finger is lifted until the browser says that the touch has ended.
type Hand = empty | hovering(BoneId) | focused(BoneId) | holding(Hold) | released(BoneId)

// `target` is the place that the bone would go to if it were let go now. A finger that rests on a
// bone of the heap lifts it, but is still tapping until it strays from where it `landed`.
data Hold { id: BoneId, landed: Point?, target: Place? = none }

// The thousandth allows for how a browser rounds a finger's position.
const tap_pixels = 10.001

var hand = Hand.empty

// Setting the hand has every bone check whether to be drawn again, which most moves don't call for.
fn move_hand(moved: Hand) {
  if moved != @hand { @hand = moved }
}

pub live held: BoneId? = if @hand is :holding(hold) { hold.id } else { none }

// The bone that the player is on is tried on the chart, where it would be hung.
pub live trial: (BoneId, Place)? = match @hand {
  :hovering(id) | :focused(id) => (id, bench.place_for(id))
  :holding(hold) => hold.target.map(place => (hold.id, place))
  :empty | :released(_) => none
}

pub live shown = with_trial(bench.strung, @trial)

fn with_trial(take tried: Chart, offer: (BoneId, Place)?) -> Chart {
  if offer is some((id, place)) { _ = tried.hang(id, place) }
  tried
}

// Pointing, and the keyboard.

// Where the mouse last hovered, which is kept out of the hand since it changes at every move.
var mouse = Point {}

pub fn hover(event: PointerEvent) {
  if event.touch or @held is not none { return }
  @mouse = spot_of(event)
  move_hand(if pointing.bone_at(@mouse) is some(id) { :hovering(id) } else { :empty })
}

pub fn focus(id: BoneId) {
  if @held is none { @hand = :focused(id) }
}

pub fn look_away() {
  if @hand is :hovering(_) | :focused(_) { @hand = :empty }
}

// A bone that scrolls or slides from under the pointer gets no event if another's grip is there.
task watch_resting_pointer {
  run while @hand is :hovering(_)

  while @hand is :hovering(id) and pointing.bone_at(@mouse) == id { _ = await Window.next_frame() }

  if @hand is :hovering(_) { look_away() }
}

// Hanging a bone ends any trial by pointing, which would hide what has just been hung.
pub fn pick(id: BoneId) {
  look_away()
  bench.pick(id)
}

pub fn exchange(direction: Direction) {
  look_away()
  bench.exchange(direction)
}

// Pressing, and clicking.

// The bone, if any, that the browser sent a press to, and the one that the press was really on.
data Press { sent_to: BoneId?, meant: BoneId }

// A browser's click can't be taken at its word, for three reasons that have nothing to do with each
// other or with the hand. It may be sent to the wrong bone, as its press was. It may only be the
// end of a drag that was put back where it began. And it may be the second half of a double press,
// which Stet drops if it goes to another control, but not if both halves go to the same wrong bone.
var last_press: Press? = none
var last_dragged: BoneId? = none
var misdirected_click: PointerEvent? = none

// The whole picture hears a press, since a touch on a thin bone may be sent to the backdrop.
pub fn press_backdrop(event: PointerEvent) {
  if not pointing.was_sent_to_a_bone(event.handle) { press_heap(none, event) }
}

// A bone is tried while it has the focus, so a pointer mustn't give it that. A mouse is stopped at
// each mousedown, and not as a finger is, since a second button sends no pointerdown.
pub fn press_mouse_button(event: PointerEvent) { event.prevent_default() }

pub fn press_heap(sent_to: BoneId?, event: PointerEvent) {
  if event.touch { event.prevent_default() }
  pointing.focus_heap()

  // A pointer lands on one of a bone's parts. A screen reader presses the whole, and means it.
  found = if event.target_is_self { none } else { pointing.bone_at(spot_of(event)) }
  @last_press = (found else sent_to).map(meant => Press { sent_to, meant })
  if @last_press is some(press) {
    grasp(Hold { id: press.meant, landed: if event.touch { spot_of(event) } else { none } }, event)
  }
}

pub fn press_hung_bone(id: BoneId, event: PointerEvent) { grasp(Hold { id, landed: none }, event) }

// The bone is lifted only if the mouse goes on to move, or the finger to rest.
fn grasp(hold: Hold, event: PointerEvent) {
  @last_dragged = none
  @drag.begin(hold, event.handle)
}

pub fn click(sent_to: BoneId?, event: PointerEvent) {
  // A mouse's click goes where its press did, but that of a finger that has slid may go anywhere.
  id = if @last_press.take() is some(press) and (event.touch or press.sent_to == sent_to) {
    press.meant
  } else {
    sent_to else return
  }

  if @misdirected_click is some(first) and is_double_press(first, event) { return }
  @misdirected_click = if id == sent_to { none } else { event }
  if @last_dragged.take() != id { pick(id) }
}

// Not every browser counts taps.
fn is_double_press(first: PointerEvent, second: PointerEvent) -> Bool {
  is_soon = second.time_stamp - first.time_stamp < 500.0
  is_near = (spot_of(second) - spot_of(first)).length() <= tap_pixels
  second.click_count > 1 or second.touch and is_soon and is_near
}

// A press that brought no click mustn't name a bone in the next animal's heap.
task forget_press {
  restart on game.beast

  @last_press = none
}

// Dragging, and the slow tap.

pub live drag = dragging.drag<Hold>(
  on.lift: lift(value),
  on.follow: aim(),
  on.drop: drop(),
  on.cancel: @hand = :empty,
)

// How many pixels wide the pictures are, which a dragged bone needs so as to keep its size.
pub var picture_pixels = staging.width

// The page doesn't scroll under a finger that has lifted a bone.
pub fn move_finger(event: BasicEvent) {
  if @drag.is_lifted { event.prevent_default() }
}

fn lift(hold: Hold) {
  @hand = :holding(hold)
  @last_dragged = hold.id
  @picture_pixels = pointing.heap_pixels()
  aim()
}

fn aim() {
  :holding(hold) = @hand else return
  has_strayed = hold.landed is some(spot) and (drag_spot() - spot).length() > tap_pixels
  landed = if has_strayed { none } else { hold.landed }
  move_hand(:holding(Hold { ..hold, landed, target: target_for(hold.id) }))
}

fn target_for(id: BoneId) -> Place? {
  at = try pointing.within("#chart", drag_spot())
  layout.nearest_place(bench.strung, id, game.staged.camera, at)
}

// A bone from the chart is taken down only if it's dropped on the heap. Anywhere else, it stays.
fn drop() {
  aim()
  :holding(hold) = @hand else return
  @hand = :empty
  if hold.landed is not none {
    @hand = :released(hold.id)
  } else if hold.target is some(place) {
    bench.hang(hold.id, place)
  } else if pointing.within("#heap", drag_spot()) is not none {
    if bench.strung.place_of(hold.id) is some(place) { bench.take_down(place) }
  }
}

// A phone may send no click after a slow tap, so this hangs its bone.
pub fn end_touch(event: BasicEvent) {
  :released(id) = @hand else return
  @hand = :empty
  bench.pick(id)

  // If a click did follow, it would hang the bone that was beneath.
  event.prevent_default()
}

task cancel_on_escape {
  run while @held is not none

  await Window.wait_for_key("Escape")
  let_go()
}

// The player always comes to the bench empty-handed, even if they left it in the middle of a drag.
task let_go_on_leaving {
  run while not game.is_at_bench

  let_go()
}

fn let_go() {
  @drag.stop()
  @hand = :empty
}

fn spot_of(event: PointerEvent) -> Point { Point { x: event.client_x, y: event.client_y } }
fn drag_spot() -> Point { Point { x: @drag.pointer.x, y: @drag.pointer.y } }
