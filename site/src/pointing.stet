// Finds the bone of the heap that a pointer is on. An event's target won't do, since one bone's
// unseen grip may lie over another, and a browser may send a touch to whatever is near the finger.
import browser
import ./game
import ./motion/point { Point }
import ./rules/deal { BoneId }

// The top bone that's drawn at this point of the window, or else the top one whose grip is there.
pub fn bone_at(spot: Point) -> BoneId? {
  parts = document.elements_from_point(spot.x, spot.y).filter(part => part.matches(".piece *"))
  top = parts.first_where(part => not part.matches(".grip")) else try parts.first()
  order = top.closest(".piece")?.get_attribute("data-order")?.to_int()
    else panic("every piece has its order in the pile")
  game.staged.pile.pieces[order].id
}

pub fn was_sent_to_a_bone(handle: EventHandle) -> Bool {
  browser.event_of(handle)?.target?.as<Element>()?.closest(".piece") is not none
}

// Scrolling to it would move the bones from under the pointer.
pub fn focus_heap() {
  if document.query_selector("#heap")?.as<SVGElement>() is some(heap) {
    heap.focus(prevent_scroll: true)
  }
}
