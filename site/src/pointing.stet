// Asks the browser what's under a pointer, for gestures.stet. It keeps no state.
import browser
import page
import ./game
import ./motion/point { Point }
import ./motion/staging
import ./rules/deal { BoneId }

// The top bone that's drawn at this point of the window, or else the top one whose grip is there.
// An event's target won't do, since one bone's unseen grip may lie over another, and a browser may
// send a touch to whatever is near the finger.
pub fn bone_at(spot: Point) -> BoneId? {
  parts = document.elements_from_point(spot.x, spot.y).filter(part => part.matches(".piece *"))
  top = parts.first_where(part => not part.matches(".grip")) else try parts.first()
  order = top.closest(".piece")?.get_attribute("data-order")?.to_int()
    else panic("every piece has its order in the pile")
  game.staged.pile.pieces[order].id
}

pub fn was_sent_to_a_bone(handle: EventHandle) -> Bool {
  browser.event_of(handle)?.target?.as<Element>()?.closest(".piece") is not none
}

// Where a point of the window is in a picture's own coordinates, if it's over that picture.
pub fn within(picture: Str, spot: Point) -> Point? {
  box = try page.rect(picture)
  offset = spot - Point { x: box.x, y: box.y }
  if not (0.0 <= offset.x <= box.width and 0.0 <= offset.y <= box.height) { return none }
  offset * (staging.width / box.width)
}

pub fn heap_pixels() -> F64 { page.rect("#heap")?.width else staging.width }

// Scrolling to it would move the bones from under the pointer.
pub fn focus_heap() {
  if document.query_selector("#heap")?.as<SVGElement>() is some(heap) {
    heap.focus(prevent_scroll: true)
  }
}
