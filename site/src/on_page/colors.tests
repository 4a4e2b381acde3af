// Helpers for looking at the picture.
import test_tabs { BrowserTab, TestColor, css, wait }
import ./tabs { pixel_of, usual_window }

with test_tabs

// Flames and smoke are built up over several frames.
pub fn look(tab: BrowserTab) { draw_for(tab, 400ms) }

pub fn glance(tab: BrowserTab) { draw_for(tab, 150ms) }

fn draw_for(tab: BrowserTab, time: Duration) {
  tab.set_gpu_drawing(true)
  wait(time)
  tab.set_gpu_drawing(false)
}

pub fn color_of(tab: BrowserTab, x: F64, y: F64) -> TestColor {
  (across, down) = pixel_of(usual_window, x, y)
  tab.color_at(css("canvas"), across, down)
}

// Flames flicker and smoke drifts, so this counts the cells with a kind of color in a small block.
pub fn count_around(tab: BrowserTab, x: F64, y: F64, is_wanted: fn(TestColor) -> Bool) -> Int {
  var count = 0
  for across in -4..=4 {
    for down in -1..=1 {
      if is_wanted(color_of(tab, x + F64(across), y + F64(down) * 2.0)) { count += 1 }
    }
  }

  count
}

pub fn difference(a: TestColor, b: TestColor) -> Int {
  (a.r - b.r).abs() + (a.g - b.g).abs() + (a.b - b.b).abs()
}

pub fn is_flame(color: TestColor) -> Bool { color.r > 230 and color.g > 140 and color.b < color.g }

pub fn is_gray(color: TestColor) -> Bool { color.b > 40 and color.r < color.b * 2 }
