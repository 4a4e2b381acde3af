// Where style.css puts things, in windows of many shapes.
import random
import test_tabs { BoundingBox, BrowserTab, css, wait }
import ../lines { cold, gentle }
import ./tabs { Window, line_of, open_fireplace, pixel_of, resized, touch }

with test_tabs

// The part of a window that shows the picture between two corners.
fn box_of(window: Window, from: (F64, F64), to: (F64, F64)) -> BoundingBox {
  (left, top) = pixel_of(window, from.0, from.1)
  (right, bottom) = pixel_of(window, to.0, to.1)
  BoundingBox { x: left, y: top, width: right - left, height: bottom - top }
}

fn bucket_in(window: Window) -> BoundingBox { box_of(window, (59.5, 47.3), (67.5, 57.0)) }

// This takes in the horns, and the rail that the bars stand on.
fn bars_in(window: Window) -> BoundingBox { box_of(window, (7.0, 38.4), (59.0, 47.1)) }

fn is_inside(box: BoundingBox, window: Window) -> Bool {
  0.0 <= box.x <= F64(window.width) - box.width and 0.0 <= box.y <= F64(window.height) - box.height
}

// The two groups of controls, each followed by all that's in it.
fn controls_of(tab: BrowserTab) -> List<BoundingBox> {
  tab.bounding_boxes(css(".group, .group > *"))
}

// Expects the bucket and every control to be in view with nothing over them, and no control to be
// over the bars. A failure names the window.
pub fn expect_clear_layout(tab: BrowserTab, window: Window) {
  (bucket, bars) = (bucket_in(window), bars_in(window))
  words = tab.bounding_boxes(css("header, aside, .hint"))
  controls = controls_of(tab)
  [take_back, _, _, _, new_fire, sweep] =
    tab.bounding_boxes(css(".others > *")) else panic("six other controls")
  slip = min(new_fire.x, sweep.x) - (take_back.x + take_back.width)

  checks = [
    ("the bucket is in view", is_inside(bucket, window)),
    ("nothing is over the bucket", not (words + controls).any(box => box.overlaps(bucket))),
    ("no control is over the bars", not controls.any(box => box.overlaps(bars))),
    ("all 14 controls are shown, in their two groups", controls.size == 16),
    ("each control is in view", controls.all(box => is_inside(box, window) and box.width >= 20.0)),
    (
      "no words are over a control",
      not controls.any(box => words.any(other => other.overlaps(box))),
    ),
    ("each group holds its controls", not tab.overflows_horizontally(css(".group"))),
    ("a slip from Take back can't hit New fire or Sweep", slip > 100.0),
  ]
  for (rule, holds) in checks { expect (window, rule, holds) == (window, rule, true) }
}

// The picture's wall is slow to make at each new size, and the layout doesn't need it.
fn stop_the_picture(tab: BrowserTab) { tab.lose_gpu(missing_for: 1h) }

// What a window's layout looks like.
data Looks { rows: Int, has_names: Bool, has_title_and_hint: Bool }

fn looks_of(tab: BrowserTab) -> Looks {
  [tools, others] = tab.bounding_boxes(css(".group")) else panic("two groups")
  expect tab.is_visible(css("h1")) == tab.is_visible(css(".hint"))
  Looks {
    rows: if others.y >= tools.y + tools.height { 2 } else { 1 },

    // With a mouse, a button that's only an icon is 32 pixels high.
    has_names: tab.bounding_box("Poker").height > 32.0,
    has_title_and_hint: tab.is_visible(css("h1")),
  }
}

test "the buttons lose their names, and then the title and the hint go, as the window shrinks" {
  set_time_limit(3m)
  tab = open_fireplace()
  wait(100ms)
  stop_the_picture(tab)
  for (width, height, expected) in [
    (833, 481, Looks { rows: 1, has_names: true, has_title_and_hint: true }),
    (833, 480, Looks { rows: 1, has_names: false, has_title_and_hint: false }),
    (832, 600, Looks { rows: 1, has_names: false, has_title_and_hint: true }),
    (390, 800, Looks { rows: 2, has_names: true, has_title_and_hint: true }),
  ] {
    tab.resize(width, height)
    expect looks_of(tab) == expected
  }
}

test "a finger gets taller buttons than a mouse, except in a low or a squat window" {
  set_time_limit(3m)
  (has_touch_screen, heights) = each((true, [44.0, 32.0, 32.0]), (false, [32.0, 32.0, 32.0]))
  tab = open_fireplace(has_touch_screen: has_touch_screen)
  wait(100ms)
  stop_the_picture(tab)
  for k, (width, height) in [(800, 420), (800, 416), (360, 500)] {
    tab.resize(width, height)
    expect tab.bounding_box("Poker").height == heights[k]
  }
}

test "the controls fit a phone" {
  set_time_limit(3m)
  tab = open_fireplace()
  tab.resize(360, 700)
  wait(500ms)
  for box in tab.bounding_boxes(css("button")) {
    expect box.x >= 0.0 and box.x + box.width <= 360.0
  }

  expect not tab.bounding_box(css("header")).overlaps(tab.bounding_box(css("aside")))
}

test "the bucket, the eight tools and the other controls have nothing over them, in windows of many shapes" {
  set_time_limit(20m)
  tab = open_fireplace()

  // The largest window gets a few frames too.
  tab.resize(1920, 1080)
  wait(200ms)
  stop_the_picture(tab)
  for width in [320, 375, 480, 540, 600, 700, 840, 1100, 1920] {
    for height in [320, 400, 500, 560, 600, 640, 700, 840, 1080] {
      expect_clear_layout(tab, resized(tab, width, height))
    }
  }
}

test "on a touch screen the bucket and the bars are clear, and a finger lights the lowest stick" {
  set_time_limit(10m)
  tab = open_fireplace(has_touch_screen: true)
  for (width, height) in [(800, 360), (568, 320), (480, 320), (320, 320), (390, 800)] {
    window = resized(tab, width, height)
    wait(200ms)
    expect_clear_layout(tab, window)

    tab.tap("New fire")
    touch(tab, 24.5, 43.8, window: window)
    wait(400ms)
    expect line_of(tab) == cold
    wait(4s)
    tab.finger_up()
    expect line_of(tab) == gentle
    expect tab.attribute("Match", "aria-pressed") == "true"
  }
}

// The controls have least room just where style.css gives them more, so these are on those edges.
const tight_windows: List<(Int, Int)> = [
  (320, 320), (320, 417), (320, 481), (327, 481), (328, 481), (352, 518), (359, 529), (368, 481),
  (369, 481), (406, 417), (480, 417), (532, 320), (533, 320), (533, 417), (550, 481), (561, 320),
  (561, 417), (587, 689), (608, 689), (609, 609), (833, 481), (896, 481),
]

test "in any window the controls are clear of the fire, and a finger's are as large as a mouse's" {
  set_time_limit(20m)
  (mouse, touch_screen) = (open_fireplace(), open_fireplace(has_touch_screen: true))
  wait(100ms)
  for tab in [mouse, touch_screen] { stop_the_picture(tab) }

  // Where there's room, a finger still gets taller buttons.
  expect touch_screen.bounding_box("Poker").height > mouse.bounding_box("Poker").height

  // Most of the drawn windows are small.
  var rng = random.new(1), windows = tight_windows
  for most in [100, 300, 700] {
    for _ in 0..20 {
      windows.push((320 + rng.below(most * 2), 320 + rng.below(most)))
    }
  }

  for (width, height) in windows {
    for tab in [mouse, touch_screen] { expect_clear_layout(tab, resized(tab, width, height)) }
    for_mouse = controls_of(mouse)
    for k, box in controls_of(touch_screen) {
      expect box.width >= for_mouse[k].width and box.height >= for_mouse[k].height
    }
  }
}
