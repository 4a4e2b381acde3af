// Helpers for any test that opens the page. Places are in the firebox's cells, and not in pixels.
import test_tabs { BoundingBox, BrowserTab, css, open_blank_tab, wait }

with test_tabs

// ## Opening the page

// A window in which a cell is seven pixels. A GPU that's drawn in software is slow, so it only
// draws when a test looks.
pub fn open_fireplace(has_touch_screen: Bool = false) -> BrowserTab {
  tab = open_blank_tab(browser: if has_touch_screen { "phone" } else { "desktop" })
  tab.add_gpu()
  if has_touch_screen { tab.add_touch_screen() }
  tab.resize(700, 504)
  tab.set_gpu_drawing(false)
  tab.set_frame_rate(15)
  tab.visit("/")
  tab
}

pub fn open_swept() -> BrowserTab {
  tab = open_fireplace()
  wait(200ms)
  tab.click("Sweep")
  tab
}

// ## Places

pub const bucket_x = 63.5
pub const bucket_y = 49.0

// The part of a window that shows the picture between two corners.
pub fn box_of(window: BoundingBox, from: (F64, F64), to: (F64, F64)) -> BoundingBox {
  cell = min(window.height / 72.0, window.width / 70.0)
  BoundingBox {
    x: window.width / 2.0 + (from.0 - 33.0) * cell,
    y: window.height * 0.53 + (from.1 - 33.0) * cell,
    width: (to.0 - from.0) * cell,
    height: (to.1 - from.1) * cell,
  }
}

// Where a place in the picture is in the window, whatever its size.
pub fn pixel_of(tab: BrowserTab, x: F64, y: F64) -> (F64, F64) {
  place = box_of(tab.bounding_box(css("canvas")), (x, y), (x, y))
  (place.x, place.y)
}

// ## The mouse, fingers and keys

pub fn point_to(tab: BrowserTab, x: F64, y: F64) {
  tab.point_at(css("canvas"), (x + 17.0) * 7.0, (y + 5.16) * 7.0)
}

pub fn click_at(tab: BrowserTab, x: F64, y: F64) {
  point_to(tab, x, y)
  tab.pointer_down()
  tab.pointer_up()
}

pub fn touch(tab: BrowserTab, x: F64, y: F64, finger: Int = 1) {
  tab.finger_down(css("canvas"), (x + 17.0) * 7.0, (y + 5.16) * 7.0, finger: finger)
}

pub fn slide(tab: BrowserTab, x: F64, y: F64, finger: Int = 1) {
  tab.finger_move(css("canvas"), (x + 17.0) * 7.0, (y + 5.16) * 7.0, finger: finger)
}

pub fn press_times(tab: BrowserTab, key: Str, times: Int) {
  for _ in 0..times { tab.press(key) }
}

// ## Reading the page

pub fn line_of(tab: BrowserTab) -> Text { tab.texts(css("header [role=status]")).join("") }

pub fn ledger_of(tab: BrowserTab) -> List<Int> {
  tab.texts(css("dd"))
    .map(text => text.replace(",", "").replace(" g", "").to_int() else panic("a mass"))
}

pub fn laid_in(tab: BrowserTab) -> Int { ledger_of(tab)[4] }
