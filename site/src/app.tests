import test_tabs { BrowserTab, TestColor, css, open_blank_tab, open_tab, wait }

with test_tabs

// A window in which a cell is five pixels. A GPU that's drawn in software is slow, so it only draws
// when a test looks.
fn open_fireplace() -> BrowserTab {
  tab = open_blank_tab()
  tab.add_gpu()
  tab.resize(500, 360)
  tab.set_gpu_drawing(false)
  tab.set_frame_rate(15)
  tab.visit("/")
  tab
}

fn look(tab: BrowserTab) {
  tab.set_gpu_drawing(true)
  wait(400ms)
  tab.set_gpu_drawing(false)
}

fn color_of(tab: BrowserTab, x: F64, y: F64) -> TestColor {
  tab.color_at(css("canvas"), (x + 17.0) * 5.0, (y + 5.16) * 5.0)
}

test "a browser with no GPU is told that it needs one" {
  expect open_tab("/").is_visible("This page needs WebGPU.")
}

// Flames flicker and smoke drifts, so this counts the cells with a kind of color in a small block.
fn count_around(tab: BrowserTab, x: F64, y: F64, is_wanted: fn(TestColor) -> Bool) -> Int {
  var count = 0
  for across in -4..=4 {
    for down in -1..=1 {
      if is_wanted(color_of(tab, x + F64(across), y + F64(down) * 2.0)) { count += 1 }
    }
  }

  count
}

fn point_to(tab: BrowserTab, x: F64, y: F64) {
  tab.point_at(css("canvas"), (x + 17.0) * 5.0, (y + 5.16) * 5.0)
}

fn difference(a: TestColor, b: TestColor) -> Int {
  (a.r - b.r).abs() + (a.g - b.g).abs() + (a.b - b.b).abs()
}

fn is_flame(color: TestColor) -> Bool { color.r > 230 and color.g > 140 and color.b < color.g }

test "the logs are drawn where they lie, and flames only where they've caught" {
  set_time_limit(3m)
  tab = open_fireplace()
  look(tab)
  (end_grain, wall) = (color_of(tab, 48.5, 41.5), color_of(tab, 33.0, 12.0))
  expect end_grain.r > end_grain.b + 15 and end_grain.g > wall.g + 30

  wait(2s)
  look(tab)
  expect count_around(tab, 27.0, 41.0, is_flame) > 1
  expect count_around(tab, 45.0, 41.0, is_flame) == 0
}

test "the fire carries on after the GPU has been lost" {
  set_time_limit(3m)
  tab = open_fireplace()
  wait(3s)
  tab.lose_gpu()
  wait(8s)
  look(tab)
  expect count_around(tab, 27.0, 41.0, is_flame) > 1
  expect color_of(tab, -5.0, 40.0).r > 15
}
