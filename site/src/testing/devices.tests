// Opens the page on a device, and asks what's in sight there.
import test_tabs { BoundingBox, BrowserTab, open_blank_tab }

// The default window is the one that open_tab has.
pub data Device {
  width: Int = 1280,
  height: Int = 800,
  has_touch_screen: Bool = false,
  reduces_motion: Bool = false,
}

pub const laptop = Device {}
pub const phone = Device { width: 390, has_touch_screen: true }

// These run from a small phone either way up to a desktop, and lie on both sides of 760.
pub const widths: List<Int> = [320, 420, 568, 667, 760, 761, 932, 1280, 1920]
pub const heights: List<Int> = [280, 340, 420, 568, 667, 760, 1080]

pub fn open_on(device: Device, address: Str) -> BrowserTab {
  tab = open_blank_tab()
  if device.has_touch_screen { tab.add_touch_screen() }
  tab.set_reduced_motion(device.reduces_motion)
  tab.resize(device.width, device.height)
  tab.visit(address)
  tab
}

pub fn is_inside(box: BoundingBox, frame: BoundingBox) -> Bool {
  frame.x <= box.x
    and box.x + box.width <= frame.x + frame.width
    and frame.y <= box.y
    and box.y + box.height <= frame.y + frame.height
}

// Whether all that matches is wholly in the device's window. Something has to match.
pub fn is_in_sight(tab: BrowserTab, target: Str, device: Device) -> Bool {
  boxes = tab.bounding_boxes(target)
  expect not boxes.is_empty()
  window = BoundingBox { x: 0.0, y: 0.0, width: F64(device.width), height: F64(device.height) }
  boxes.all(box => is_inside(box, window))
}
