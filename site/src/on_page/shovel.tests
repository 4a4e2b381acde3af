// The shovel and the bucket, on the page. Times are from opening it.
import test_tabs { BrowserTab, TestColor, css, wait }
import ../lines { banked, glowing }
import ./colors { color_of, count_around, glance, is_flame, is_gray, look }
import ./layout { expect_clear_layout }
import ./tabs {
  Figures, Window, bucket_x, ledger_of, line_of, open_fireplace, point_to, press_times, resized,
  slide, touch,
}

with test_tabs

// ## Filling the bucket

// Takes the shovel to the bucket and this many key presses back, and drags it there along the bed.
fn shovel_by_keys(tab: BrowserTab, presses: Int) {
  tab.press_in(css("canvas"), "8")
  press_times(tab, "down", 16)
  press_times(tab, "right", 16)
  press_times(tab, "left", presses)
  tab.key_down("space")
  press_times(tab, "right", presses)
  tab.key_up("space")
  wait(400ms)
}

fn shovel_by_finger(tab: BrowserTab, window: Window, from_x: F64) {
  touch(tab, from_x, 52.0, window: window)
  slide(tab, bucket_x, 52.0, window: window)
  tab.finger_up()
  wait(400ms)
}

// Where the keys and a finger each begin to dig in a window, and what the bucket has after each.
data Digs { window: (Int, Int), presses: Int, after_keys: Int, finger_x: F64, after_finger: Int }

// One fire's ash is four loads. The first window has two full ones, and the others share the rest.
const digs_by_window: List<Digs> = [
  Digs { window: (1100, 700), presses: 15, after_keys: 30, finger_x: 8.0, after_finger: 60 },
  Digs { window: (390, 800), presses: 7, after_keys: 74, finger_x: 43.5, after_finger: 92 },
  Digs { window: (800, 360), presses: 17, after_keys: 112, finger_x: 2.0, after_finger: 123 },
]

test "the keys and a finger each put ash in the bucket, in a large, a tall and a short window" {
  set_time_limit(20m)
  tab = open_fireplace()
  for digs in digs_by_window {
    tab.resize(digs.window.0, digs.window.1)
    wait(3m)
  }

  at_nine = Figures { ash: 123, gas: 4870, laid: 4993 }
  expect ledger_of(tab) == at_nine
  for digs in digs_by_window {
    window = resized(tab, digs.window.0, digs.window.1)
    wait(200ms)
    shovel_by_keys(tab, digs.presses)
    expect ledger_of(tab) == Figures { ..at_nine, bucket: digs.after_keys }
    shovel_by_finger(tab, window, digs.finger_x)
    expect ledger_of(tab) == Figures { ..at_nine, bucket: digs.after_finger }
    expect_clear_layout(tab, window)
  }
}

// ## How it looks

// Ash is the palest thing in the firebox, and isn't as orange as a flame or the bricks.
fn is_ash(color: TestColor) -> Bool { color.g > 45 and color.b > 30 and color.r < color.g * 2 }

fn is_dull_glow(color: TestColor) -> Bool { 70 < color.r < 220 and color.r > color.g * 2 }

// Drags the shovel along the bed, and tips it from above a place on the grate.
fn tip_a_load(tab: BrowserTab, x: F64) {
  point_to(tab, 4.0, 52.0)
  tab.pointer_down()
  point_to(tab, 57.0, 52.0)
  point_to(tab, x, 25.0)
  tab.pointer_up()
}

// How many pixels have a kind of color, in three lines across the embers on the right.
fn count_on_embers(tab: BrowserTab, is_wanted: fn(TestColor) -> Bool) -> Int {
  var count = 0
  for y in [41.5, 42.3, 43.1] {
    for k in 0..56 {
      if is_wanted(color_of(tab, 40.0 + F64(k) / 7.0, y)) { count += 1 }
    }
  }

  count
}

test "the picture has the shovel's load, its dent, ash falling, and the bucket filling" {
  set_time_limit(10m)
  tab = open_fireplace()
  wait(120s)
  tab.press("8")
  point_to(tab, 10.0, 20.0)
  look(tab)
  expect is_ash(color_of(tab, 31.0, 53.0)) and not is_ash(color_of(tab, 10.0, 19.0))
  expect is_gray(color_of(tab, bucket_x, 54.5)) and not is_ash(color_of(tab, bucket_x, 50.15))

  point_to(tab, 8.0, 52.0)
  tab.pointer_down()
  for (x, y) in [(55.0, 52.0), (10.0, 20.0)] { point_to(tab, x, y) }
  look(tab)
  expect not is_ash(color_of(tab, 31.0, 53.0)) and is_ash(color_of(tab, 10.0, 19.0))

  bare_wall = count_around(tab, 9.0, 26.0, is_ash)
  tab.pointer_up()
  look(tab)
  expect count_around(tab, 9.0, 26.0, is_ash) > bare_wall + 3

  point_to(tab, 2.0, 52.0)
  tab.pointer_down()
  point_to(tab, bucket_x, 52.0)
  tab.pointer_up()
  point_to(tab, 10.0, 20.0)
  wait(2s)
  glance(tab)
  expect is_ash(color_of(tab, bucket_x, 50.15)) and not is_ash(color_of(tab, 10.0, 19.0))
}

test "banked embers are a gray heap with a dull glow, and aren't promised even with no GPU" {
  set_time_limit(20m)
  tab = open_fireplace()
  wait(300s)
  look(tab)
  expect line_of(tab) == glowing
  expect count_on_embers(tab, is_gray) < 20

  tab.lose_gpu()
  wait(200ms)
  tab.press("8")
  for x in [16.5, 33.0, 49.5] { tip_a_load(tab, x) }
  wait(200ms)
  expect line_of(tab) == banked

  point_to(tab, 10.0, 15.0)
  wait(10s)
  look(tab)
  expect count_on_embers(tab, is_gray) > 100 and count_on_embers(tab, is_dull_glow) > 2
  expect count_on_embers(tab, is_flame) == 0
}
