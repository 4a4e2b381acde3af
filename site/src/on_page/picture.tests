// What the picture shows.
import test_tabs { BrowserTab, TestColor, css, wait }
import ../lines { banked, glowing }
import ./colors { color_of, count_around, difference, glance, is_flame, is_gray, look }
import ./tabs { bucket_x, click_at, line_of, open_fireplace, point_to }

with test_tabs

fn is_ember(color: TestColor) -> Bool { color.r > 110 and color.r > color.g * 2 }

// How many pixels are yellow, in the dark just above the low end of the top log.
fn specks_above_the_log(tab: BrowserTab) -> Int {
  var count = 0
  for y in [20.0, 21.0, 22.0] {
    for k in 0..140 {
      if color_of(tab, 14.0 + F64(k) / 7.0, y).g > 110 { count += 1 }
    }
  }

  count
}

// ## The fire

test "the logs are drawn where they lie, and flames only where they've caught" {
  set_time_limit(3m)
  tab = open_fireplace()
  look(tab)
  (end_grain, wall) = (color_of(tab, 48.5, 41.5), color_of(tab, 33.0, 12.0))
  expect end_grain.r > end_grain.b + 15 and end_grain.g > wall.g + 30

  expect count_around(tab, 27.0, 41.0, is_flame) > 1
  expect count_around(tab, 45.0, 41.0, is_flame) == 0
}

test "the grate's horns stand dark against the bricks" {
  set_time_limit(3m)
  tab = open_fireplace()
  look(tab)
  for x in [8.1, 57.9] {
    (iron, brick) = (color_of(tab, x, 39.4), color_of(tab, x, 37.0))
    expect brick.r - brick.b > (iron.r - iron.b) * 2
  }
}

test "a smothered fire shows smoke, glowing cracks and ash, but no flames" {
  set_time_limit(8m)
  tab = open_fireplace()
  look(tab)
  expect count_around(tab, 10.0, 20.0, is_gray) == 0 and not is_gray(color_of(tab, 31.0, 52.5))

  wait(70s)
  tab.type("Damper", "0")
  wait(12s)
  look(tab)
  look(tab)
  expect count_around(tab, 10.0, 20.0, is_gray) > 10
  expect count_around(tab, 33.0, 22.0, is_flame) == 0
  expect count_around(tab, 30.0, 35.0, is_ember) > 1
  expect color_of(tab, 31.0, 53.5).g > color_of(tab, 58.0, 53.5).g + 30
}

test "a jab at the embers throws sparks into the dark" {
  set_time_limit(8m)
  tab = open_fireplace()
  wait(70s)
  tab.type("Damper", "0")
  wait(5s)
  glance(tab)
  expect specks_above_the_log(tab) == 0
  click_at(tab, 31.0, 35.5)
  point_to(tab, 75.0, 30.0)
  wait(300ms)
  glance(tab)
  expect specks_above_the_log(tab) > 0
}

test "the air can be seen, fresh at the vents and full of gas over the wood" {
  set_time_limit(3m)
  tab = open_fireplace()
  wait(8s)
  tab.click("See air")
  look(tab)
  expect count_around(tab, 7.0, 45.0, color => color.b > color.r + 30 and color.b > color.g) > 20
  expect count_around(tab, 31.0, 15.0, color => color.g > color.r and color.g > color.b + 20) > 5
  expect tab.has_text(css("header"), "Blue is fresh air")
}

// ## The shovel and its ash

// Ash is the palest thing in the firebox, and isn't as orange as a flame or the bricks.
fn is_ash(color: TestColor) -> Bool { color.g > 45 and color.b > 30 and color.r < color.g * 2 }

fn is_dull_glow(color: TestColor) -> Bool { 70 < color.r < 220 and color.r > color.g * 2 }

// Drags the shovel along the bed, and tips it from above a place on the grate.
fn tip_a_load(tab: BrowserTab, x: F64) {
  point_to(tab, 4.0, 52.0)
  tab.pointer_down()
  point_to(tab, 57.0, 52.0)
  point_to(tab, x, 25.0)
  tab.pointer_up()
}

// How many pixels have a kind of color, in three lines across the embers on the right.
fn count_on_embers(tab: BrowserTab, is_wanted: fn(TestColor) -> Bool) -> Int {
  var count = 0
  for y in [41.5, 42.3, 43.1] {
    for k in 0..56 {
      if is_wanted(color_of(tab, 40.0 + F64(k) / 7.0, y)) { count += 1 }
    }
  }

  count
}

test "the picture has the shovel's load, its dent, ash falling, and the bucket filling" {
  set_time_limit(10m)
  tab = open_fireplace()
  wait(120s)
  tab.press("8")
  point_to(tab, 10.0, 20.0)
  look(tab)
  expect is_ash(color_of(tab, 31.0, 53.0)) and not is_ash(color_of(tab, 10.0, 19.0))
  expect is_gray(color_of(tab, bucket_x, 54.5)) and not is_ash(color_of(tab, bucket_x, 50.15))

  point_to(tab, 8.0, 52.0)
  tab.pointer_down()
  for (x, y) in [(55.0, 52.0), (10.0, 20.0)] { point_to(tab, x, y) }
  look(tab)
  expect not is_ash(color_of(tab, 31.0, 53.0)) and is_ash(color_of(tab, 10.0, 19.0))

  bare_wall = count_around(tab, 9.0, 26.0, is_ash)
  tab.pointer_up()
  look(tab)
  expect count_around(tab, 9.0, 26.0, is_ash) > bare_wall + 3

  point_to(tab, 2.0, 52.0)
  tab.pointer_down()
  point_to(tab, bucket_x, 52.0)
  tab.pointer_up()
  point_to(tab, 10.0, 20.0)
  wait(2s)
  glance(tab)
  expect is_ash(color_of(tab, bucket_x, 50.15)) and not is_ash(color_of(tab, 10.0, 19.0))
}

test "banked embers are a gray heap with a dull glow, and aren't promised even with no GPU" {
  set_time_limit(20m)
  tab = open_fireplace()
  wait(300s)
  look(tab)
  expect line_of(tab) == glowing
  expect count_on_embers(tab, is_gray) < 20

  tab.lose_gpu()
  wait(200ms)
  tab.press("8")
  for x in [16.5, 33.0, 49.5] { tip_a_load(tab, x) }
  wait(200ms)
  expect line_of(tab) == banked

  point_to(tab, 10.0, 15.0)
  wait(10s)
  look(tab)
  expect count_on_embers(tab, is_gray) > 100 and count_on_embers(tab, is_dull_glow) > 2
  expect count_on_embers(tab, is_flame) == 0
}

// ## The other tools

test "the tool in hand is drawn at the pointer" {
  set_time_limit(5m)
  tab = open_fireplace()
  wait(100ms)
  tab.click("Sweep")
  look(tab)

  // These are the middle of a log, the poker's shaft, the hinge of the tongs and the bellows'
  // nozzle.
  places = [
    ("Log", 44.0, 20.0), ("Poker", 36.4, 24.3), ("Tongs", 42.7, 30.9), ("Bellows", 33.0, 26.0),
  ]
  bare = places.map(((_, x, y)) => color_of(tab, x, y))
  for k, (tool, x, y) in places {
    tab.click(tool)
    point_to(tab, 33.0, 20.0)
    glance(tab)
    expect difference(color_of(tab, x, y), bare[k]) > 25
  }
}

test "a held match has a flame, and lights the wall behind it" {
  set_time_limit(3m)
  tab = open_fireplace()
  wait(100ms)
  tab.click("Sweep")
  tab.click("Match")
  point_to(tab, 8.0, 30.0)
  look(tab)
  (unlit, dark_wall) = (color_of(tab, 8.0, 29.3), color_of(tab, 4.0, 30.0))
  tab.pointer_down()
  look(tab)
  expect is_flame(color_of(tab, 8.0, 29.3)) and not is_flame(unlit)
  expect color_of(tab, 4.0, 30.0).r > dark_wall.r + 15
}

test "wood is drawn where the tongs have carried it" {
  set_time_limit(3m)
  tab = open_fireplace()
  wait(100ms)
  tab.click("Sweep")
  tab.click("Round")
  click_at(tab, 22.5, 42.0)
  wait(1s)
  tab.click("Tongs")
  point_to(tab, 22.5, 41.5)
  tab.pointer_down()
  point_to(tab, 40.0, 20.0)
  wait(2s)
  look(tab)
  expect color_of(tab, 38.5, 19.0).g > 60 and color_of(tab, 21.0, 41.0).g < 30
}
