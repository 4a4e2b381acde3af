// Where style.css puts things, in windows of many shapes.
import random
import test_tabs { BoundingBox, BrowserTab, css, wait }
import ../lines { cold, gentle }
import ./tabs { box_of, line_of, open_fireplace, pixel_of }

with test_tabs

fn bucket_in(window: BoundingBox) -> BoundingBox { box_of(window, (59.5, 47.3), (67.5, 57.0)) }

// This takes in the horns, and the rail that the bars stand on.
fn bars_in(window: BoundingBox) -> BoundingBox { box_of(window, (7.0, 38.4), (59.0, 47.1)) }

pub fn expect_bucket_and_controls_in_view(tab: BrowserTab) {
  window = tab.bounding_box(css("canvas"))
  bucket = bucket_in(window)
  expect bucket.x + bucket.width <= window.width and bucket.y + bucket.height <= window.height
  (words, groups) =
    (tab.bounding_boxes(css("header, aside, .hint")), tab.bounding_boxes(css(".group")))
  expect not (words + groups).any(box => box.overlaps(bucket))
  expect not groups.any(group => group.overlaps(bars_in(window)))

  tools = tab.bounding_boxes(css(".tools button"))
  expect tools.size == 8 and not tab.overflows_horizontally(css(".tools"))
  others = tab.bounding_boxes(css(".others > *"))
  expect not tab.overflows_horizontally(css(".others"))
  for box in tools + others {
    expect box.x >= 0.0 and box.x + box.width <= window.width and box.width >= 20.0
    expect box.y + box.height <= window.height and not words.any(other => other.overlaps(box))
  }

  // A slip from Take back mustn't hit New fire or Sweep.
  [take_back, _, _, _, new_fire, sweep] = others else panic("six other controls")
  expect min(new_fire.x, sweep.x) - (take_back.x + take_back.width) > 100.0
}

// Resizes the window, and returns the boxes of the two groups of controls and all that's in them.
fn controls_clear_of_the_fire(tab: BrowserTab, width: Int, height: Int) -> List<BoundingBox> {
  tab.resize(width, height)
  window = BoundingBox { x: 0.0, y: 0.0, width: F64(width), height: F64(height) }
  controls = tab.bounding_boxes(css(".group, .group > *"))
  in_the_way =
    controls.count(box => box.overlaps(bucket_in(window)) or box.overlaps(bars_in(window)))
  expect (width, height, in_the_way) == (width, height, 0)
  for box in controls {
    expect box.x >= 0.0 and box.x + box.width <= window.width
    expect box.y >= 0.0 and box.y + box.height <= window.height
  }

  controls
}

test "the controls fit a phone" {
  set_time_limit(3m)
  tab = open_fireplace()
  tab.resize(360, 700)
  wait(500ms)
  for box in tab.bounding_boxes(css("button")) {
    expect box.x >= 0.0 and box.x + box.width <= 360.0
  }

  expect not tab.bounding_box(css("header")).overlaps(tab.bounding_box(css("aside")))
}

test "the bucket, the eight tools and the other controls have nothing over them, in windows of many shapes" {
  set_time_limit(20m)
  tab = open_fireplace()
  wait(100ms)

  // The layout needs no frames, and the first at each size would be slow.
  for width in [320, 375, 480, 540, 600, 700, 840, 1100, 1920] {
    for height in [320, 400, 500, 560, 600, 640, 700, 840, 1080] {
      tab.resize(width, height)
      expect_bucket_and_controls_in_view(tab)
    }
  }
}

test "on a touch screen the bucket and the bars are clear, and a finger lights the lowest stick" {
  set_time_limit(10m)
  tab = open_fireplace(has_touch_screen: true)
  for (width, height) in [(800, 360), (568, 320), (480, 320), (320, 320), (390, 800)] {
    tab.resize(width, height)
    wait(200ms)
    expect_bucket_and_controls_in_view(tab)

    tab.tap("New fire")
    (x, y) = pixel_of(tab, 24.5, 43.8)
    tab.finger_down(css("canvas"), x, y)
    wait(400ms)
    expect line_of(tab) == cold
    wait(4s)
    tab.finger_up()
    expect line_of(tab) == gentle
    expect tab.attribute("Match", "aria-pressed") == "true"
  }
}

// The controls have least room just where style.css gives them more, so these are on those edges.
const tight_windows: List<(Int, Int)> = [
  (320, 320), (320, 417), (320, 481), (327, 481), (328, 481), (352, 518), (359, 529), (368, 481),
  (369, 481), (406, 417), (480, 417), (532, 320), (533, 320), (533, 417), (550, 481), (561, 320),
  (561, 417), (587, 689), (608, 689), (609, 609), (833, 481), (896, 481),
]

test "in any window the controls are clear of the fire, and a finger's are as large as a mouse's" {
  set_time_limit(20m)
  (mouse, touch_screen) = (open_fireplace(), open_fireplace(has_touch_screen: true))
  wait(100ms)

  // Where there's room, a finger still gets taller buttons.
  expect touch_screen.bounding_box("Poker").height > mouse.bounding_box("Poker").height

  // Most of the drawn windows are small.
  var rng = random.new(1), windows = tight_windows
  for most in [100, 300, 700] {
    for _ in 0..20 {
      windows.push((320 + rng.below(most * 2), 320 + rng.below(most)))
    }
  }

  for (width, height) in windows {
    for_mouse = controls_clear_of_the_fire(mouse, width, height)
    for k, box in controls_clear_of_the_fire(touch_screen, width, height) {
      expect box.width >= for_mouse[k].width and box.height >= for_mouse[k].height
    }
  }
}
