// Finds bones in the pictures, and moves the mouse to them.
import test_tabs { BoundingBox, BrowserTab, css }
import ./measuring { Spot, transformed }

// Points at a box on the screen, by way of the picture's own coordinates, which are 640 wide.
pub fn point_at_middle(tab: BrowserTab, picture: Str, box: BoundingBox) {
  frame = tab.bounding_box(css(picture))
  scale = 640.0 / frame.width
  (x, y) = (box.x + box.width / 2.0 - frame.x, box.y + box.height / 2.0 - frame.y)
  tab.point_at(css(picture), x * scale, y * scale)
}

// Where a point of a bone's own drawing is in the heap's picture.
pub fn spot_on(tab: BrowserTab, name: Str, along: F64, across: F64) -> Spot {
  placed = tab.attribute(name, "transform") else panic("it isn't placed")
  transformed([Spot { x: along, y: across }], "{heap_camera(tab)} {placed}")[0]
}

pub fn heap_camera(tab: BrowserTab) -> Text {
  tab.attribute(css("#heap > g[transform]"), "transform") else panic("the heap has no camera")
}

pub fn lift(tab: BrowserTab, picture: Str, target: Str) {
  point_at_middle(tab, picture, tab.bounding_box(target))
  tab.pointer_down()
}

pub fn hung_grip(place: Str) -> Text { css("#chart [data-place={place}]:not(.far) + g .grip") }
