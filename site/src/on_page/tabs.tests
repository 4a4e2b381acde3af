// Helpers for any test that opens the page. Places are in the firebox's cells, and not in pixels.
import test_tabs { BrowserTab, css, open_blank_tab, wait }

with test_tabs

// ## Opening the page

pub data Window { width: Int, height: Int }

// A cell is seven pixels in this one. The helpers below assume it, unless they're given another.
pub const usual_window = Window { width: 700, height: 504 }

// A GPU that's drawn in software is slow, so it only draws when a test looks.
pub fn open_fireplace(has_touch_screen: Bool = false) -> BrowserTab {
  tab = open_blank_tab(browser: if has_touch_screen { "phone" } else { "desktop" })
  tab.add_gpu()
  if has_touch_screen { tab.add_touch_screen() }
  tab.resize(usual_window.width, usual_window.height)
  tab.set_gpu_drawing(false)
  tab.set_frame_rate(15)
  tab.visit("/")
  tab
}

pub fn open_swept() -> BrowserTab {
  tab = open_fireplace()
  wait(200ms)
  tab.click("Sweep")
  tab
}

pub fn resized(tab: BrowserTab, width: Int, height: Int) -> Window {
  tab.resize(width, height)
  Window { width, height }
}

// ## Places

pub const bucket_x = 63.5
pub const bucket_y = 49.0

// The pixel that shows a place. The picture is at least 70 cells wide and 72 high, and the place
// (33, 33) is halfway across it and 53% of the way down. This is kept apart from stage.view_for,
// so that the tests notice if that changes.
pub fn pixel_of(window: Window, x: F64, y: F64) -> (F64, F64) {
  (width, height) = (F64(window.width), F64(window.height))
  cell = min(width / 70.0, height / 72.0)
  (width / 2.0 + (x - 33.0) * cell, height * 0.53 + (y - 33.0) * cell)
}

// ## The mouse, fingers and keys

pub fn point_to(tab: BrowserTab, x: F64, y: F64) {
  (across, down) = pixel_of(usual_window, x, y)
  tab.point_at(css("canvas"), across, down)
}

pub fn click_at(tab: BrowserTab, x: F64, y: F64) {
  point_to(tab, x, y)
  tab.pointer_down()
  tab.pointer_up()
}

pub fn touch(tab: BrowserTab, x: F64, y: F64, finger: Int = 1, window: Window = usual_window) {
  (across, down) = pixel_of(window, x, y)
  tab.finger_down(css("canvas"), across, down, finger: finger)
}

pub fn slide(tab: BrowserTab, x: F64, y: F64, finger: Int = 1, window: Window = usual_window) {
  (across, down) = pixel_of(window, x, y)
  tab.finger_move(css("canvas"), across, down, finger: finger)
}

pub fn press_times(tab: BrowserTab, key: Str, times: Int) {
  for _ in 0..times { tab.press(key) }
}

// ## Reading the page

pub fn line_of(tab: BrowserTab) -> Text { tab.texts(css("header [role=status]")).join("") }

// The ledger, in grams. `bucket` is none while it has no line.
pub data Figures {
  wood: Int = 0,
  charcoal: Int = 0,
  ash: Int = 0,
  bucket: Int? = none,
  gas: Int = 0,
  laid: Int = 0,
}

// Each figure is found by the name beside it.
pub fn ledger_of(tab: BrowserTab) -> Figures {
  var grams = Map<Text, Int>()
  for row in tab.texts(css("dt, dd")).chunks(2) {
    grams[row[0]] = row[1].replace(",", "").replace(" g", "").to_int() else panic("a mass")
  }

  [wood, charcoal, ash, gas, laid] = ["Wood", "Charcoal", "Ash", "Gas", "Laid"].filter_map(
    name => grams.get(name)
  ) else panic("five figures")
  bucket = grams.get("In the bucket")
  expect grams.size == (if bucket is none { 5 } else { 6 })
  Figures { wood, charcoal, ash, bucket, gas, laid }
}

// The ledger of a fire that's all still wood.
pub fn only_wood(grams: Int) -> Figures { Figures { wood: grams, laid: grams } }
