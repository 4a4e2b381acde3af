import test_tabs { BrowserTab, TestColor, css, open_blank_tab, open_tab, wait }

with test_tabs

// A window in which a cell is five pixels. A GPU that's drawn in software is slow, so it only draws
// when a test looks.
fn open_fireplace() -> BrowserTab {
  tab = open_blank_tab()
  tab.add_gpu()
  tab.resize(500, 360)
  tab.set_gpu_drawing(false)
  tab.set_frame_rate(15)
  tab.visit("/")
  tab
}

fn look(tab: BrowserTab) {
  tab.set_gpu_drawing(true)
  wait(400ms)
  tab.set_gpu_drawing(false)
}

fn color_of(tab: BrowserTab, x: F64, y: F64) -> TestColor {
  tab.color_at(css("canvas"), (x + 17.0) * 5.0, (y + 5.16) * 5.0)
}

test "a browser with no GPU is told that it needs one" {
  expect open_tab("/").is_visible("This page needs WebGPU.")
}

// How many cells of a row have a certain kind of color.
fn count_along(
  tab: BrowserTab,
  from: Int,
  to: Int,
  y: F64,
  is_wanted: fn(TestColor) -> Bool,
) -> Int {
  var count = 0
  for x in from..to {
    if is_wanted(color_of(tab, F64(x), y)) { count += 1 }
  }

  count
}

fn is_flame(color: TestColor) -> Bool { color.r > 230 and color.g > 140 and color.b < color.g }

test "the logs are drawn where they lie, and flames only where they've caught" {
  set_time_limit(3m)
  tab = open_fireplace()
  look(tab)
  (end_grain, wall) = (color_of(tab, 48.5, 41.5), color_of(tab, 33.0, 12.0))
  expect end_grain.r > end_grain.b + 15 and end_grain.g > wall.g + 30

  wait(5s)
  look(tab)
  expect count_along(tab, 22, 32, 41.0, is_flame) > 1
  expect count_along(tab, 40, 50, 41.0, is_flame) == 0
}
