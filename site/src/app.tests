import random
import test_tabs {
  BoundingBox, BrowserTab, TestColor, becomes_true, css, open_blank_tab, open_tab, role, wait,
}

with test_tabs

// A window in which a cell is seven pixels. A GPU that's drawn in software is slow, so it only
// draws when a test looks.
fn open_fireplace(has_touch_screen: Bool = false) -> BrowserTab {
  tab = open_blank_tab(browser: if has_touch_screen { "phone" } else { "desktop" })
  tab.add_gpu()
  if has_touch_screen { tab.add_touch_screen() }
  tab.resize(700, 504)
  tab.set_gpu_drawing(false)
  tab.set_frame_rate(15)
  tab.visit("/")
  tab
}

// Flames and smoke are built up over several frames.
fn look(tab: BrowserTab) { draw_for(tab, 400ms) }

fn glance(tab: BrowserTab) { draw_for(tab, 150ms) }

fn draw_for(tab: BrowserTab, time: Duration) {
  tab.set_gpu_drawing(true)
  wait(time)
  tab.set_gpu_drawing(false)
}

fn color_of(tab: BrowserTab, x: F64, y: F64) -> TestColor {
  tab.color_at(css("canvas"), (x + 17.0) * 7.0, (y + 5.16) * 7.0)
}

test "a browser with no GPU is told that it needs one" {
  expect open_tab("/").is_visible("This page needs WebGPU.")
}

// Flames flicker and smoke drifts, so this counts the cells with a kind of color in a small block.
fn count_around(tab: BrowserTab, x: F64, y: F64, is_wanted: fn(TestColor) -> Bool) -> Int {
  var count = 0
  for across in -4..=4 {
    for down in -1..=1 {
      if is_wanted(color_of(tab, x + F64(across), y + F64(down) * 2.0)) { count += 1 }
    }
  }

  count
}

fn point_to(tab: BrowserTab, x: F64, y: F64) {
  tab.point_at(css("canvas"), (x + 17.0) * 7.0, (y + 5.16) * 7.0)
}

fn touch(tab: BrowserTab, x: F64, y: F64, finger: Int = 1) {
  tab.finger_down(css("canvas"), (x + 17.0) * 7.0, (y + 5.16) * 7.0, finger: finger)
}

fn slide(tab: BrowserTab, x: F64, y: F64, finger: Int = 1) {
  tab.finger_move(css("canvas"), (x + 17.0) * 7.0, (y + 5.16) * 7.0, finger: finger)
}

fn difference(a: TestColor, b: TestColor) -> Int {
  (a.r - b.r).abs() + (a.g - b.g).abs() + (a.b - b.b).abs()
}

fn is_flame(color: TestColor) -> Bool { color.r > 230 and color.g > 140 and color.b < color.g }

test "the logs are drawn where they lie, and flames only where they've caught" {
  set_time_limit(3m)
  tab = open_fireplace()
  look(tab)
  (end_grain, wall) = (color_of(tab, 48.5, 41.5), color_of(tab, 33.0, 12.0))
  expect end_grain.r > end_grain.b + 15 and end_grain.g > wall.g + 30

  expect count_around(tab, 27.0, 41.0, is_flame) > 1
  expect count_around(tab, 45.0, 41.0, is_flame) == 0
}

test "the fire carries on after the GPU has been lost" {
  set_time_limit(3m)
  tab = open_fireplace()
  wait(1s)
  tab.lose_gpu()
  wait(8s)
  look(tab)
  expect count_around(tab, 27.0, 41.0, is_flame) > 1
  expect color_of(tab, -5.0, 40.0).r > 15
}

fn ledger_of(tab: BrowserTab) -> List<Int> {
  tab.texts(css("dd"))
    .map(text => text.replace(",", "").replace(" g", "").to_int() else panic("a mass"))
}

fn click_at(tab: BrowserTab, x: F64, y: F64) {
  point_to(tab, x, y)
  tab.pointer_down()
  tab.pointer_up()
}

test "the ledger names each form of the wood, and adds up" {
  set_time_limit(3m)
  tab = open_fireplace()
  wait(20s)
  expect tab.texts(css("dt")) == ["Wood", "Charcoal", "Ash", "Gas", "Laid"]
  [wood, charcoal, ash, gas, laid] = ledger_of(tab) else panic("five figures")
  expect wood > gas > charcoal > ash > 0
  expect wood + charcoal + ash + gas == laid
  for (name, grams) in [("wood", wood), ("charcoal", charcoal), ("ash", ash), ("gas", gas)] {
    expect tab.texts(css("dl .{name} dd")) == ["{grams.with_commas()} g"]
    expect tab.attribute(css(".shares .{name}"), "style") == "flex-grow: {grams};"
  }
}

test "the ledger's Ash doesn't flicker as the page opens" {
  set_time_limit(3m)
  tab = open_fireplace()
  var ash = List<Int>()
  for _ in 0..80 {
    wait(250ms)
    ash.push(ledger_of(tab)[2])
  }

  expect ash == ash.sorted() and ash.first() == 0 and ash.last() == 1
}

test "a fire can be swept out, and a new one built and lit" {
  set_time_limit(3m)
  tab = open_fireplace()
  wait(1s)
  tab.click("Sweep")
  wait(1s)
  expect tab.is_visible("The grate is empty. Lay some kindling, with logs over it.")
  expect ledger_of(tab) == [0, 0, 0, 0, 0]

  for _ in 0..3 {
    click_at(tab, 33.0, 42.0)
    wait(500ms)
  }

  expect tab.is_visible("The wood is cold. Put a match to the kindling.")
  expect 300 < ledger_of(tab)[0] < 450

  tab.press("6")
  expect tab.is_visible("Hold it under thin wood, or let it drop.")
  click_at(tab, 31.0, 44.5)
  wait(6s)
  expect tab.is_visible("It's burning gently.")
}

test "the damper smothers the fire, and a new fire opens it again" {
  set_time_limit(3m)
  tab = open_fireplace()
  wait(10s)
  tab.type("Damper", "0")
  expect becomes_true(
    25s,
    () => tab.is_visible("It's smothered. Work the bellows, or open the damper."),
  )
  tab.click("New fire")
  wait(1s)
  expect tab.value("Damper") == "100" and tab.attribute("Match", "aria-pressed") == "true"
  [wood, _, _, _, laid] = ledger_of(tab) else panic("five figures")
  expect wood == laid and laid > 4000
}

const smothered = "It's smothered. Work the bellows, or open the damper."

fn line_of(tab: BrowserTab) -> Text { tab.texts(css("header [role=status]")).join("") }

// Adds what the line says at each tenth of a second.
fn read_for(tab: BrowserTab, time: Duration, edit lines: List<Text>) {
  for _ in 0..time.ms() / 100 {
    wait(100ms)
    lines.push(line_of(tab))
  }
}

fn changes_in(lines: [Text]) -> List<Int> {
  var changes = List<Int>()
  for at in 1..lines.size {
    if lines[at] != lines[at - 1] { changes.push(at) }
  }

  changes
}

test "the page says that a damped fire is burning gently, until the damper is shut" {
  set_time_limit(10m)
  tab = open_fireplace()
  wait(60s)
  tab.type("Damper", "60")
  wait(60s)
  expect line_of(tab) == "It's burning gently."
  tab.type("Damper", "0")
  wait(20s)
  expect line_of(tab) == smothered
}

// It's 1:25, the damper was shut at 1:00, and the bellows are at the left end of the kindling.
fn open_smothered() -> BrowserTab {
  tab = open_fireplace()
  wait(60s)
  tab.type("Damper", "0")
  wait(25s)
  tab.click("Bellows")
  point_to(tab, 22.0, 44.0)
  expect line_of(tab) == smothered
  tab
}

test "the line settles while the bellows are held down, and is smothered again after" {
  set_time_limit(10m)
  tab = open_smothered()
  var held: List<Text> = [line_of(tab)], after = List<Text>()
  tab.pointer_down()
  read_for(tab, 20s, edit held)
  expect changes_in(held).size <= 2
  expect held[60..].all(line => line == "It's blazing." or line == "It's burning gently.")

  tab.pointer_up()
  wait(7900ms)
  read_for(tab, 7100ms, edit after)
  expect after.all(line => line == smothered)
}

test "the line changes just once while the bellows are tapped" {
  set_time_limit(10m)
  tab = open_smothered()
  var lines: List<Text> = [line_of(tab)]
  for _ in 0..15 {
    click_at(tab, 22.0, 44.0)
    read_for(tab, 2s, edit lines)
  }

  expect changes_in(lines).size == 1 and lines.last() == "It's blazing."
}

test "a line stays up for three seconds by the clock, though the fire catches sooner" {
  set_time_limit(3m)
  tab = open_fireplace()
  tab.set_frame_rate(each(15, 144))
  wait(100ms)
  var lines: List<Text> = [line_of(tab)]
  tab.click("New fire")
  click_at(tab, 25.0, 44.0)
  read_for(tab, 5s, edit lines)
  [cold, lit] = changes_in(lines) else panic("two changes")
  expect lines[lit] == "It's burning gently."
  expect 30 <= lit - cold <= 32
}

test "the page doesn't say that a fire is dying as it's lit from under the bars" {
  set_time_limit(3m)
  tab = open_fireplace()
  wait(100ms)
  tab.click("New fire")
  wait(5s)
  var lines: List<Text> = [line_of(tab)]
  point_to(tab, 23.5, 46.5)
  tab.pointer_down()
  read_for(tab, 7s, edit lines)
  expect lines[0] == "The wood is cold. Put a match to the kindling."
  expect changes_in(lines).map(at => lines[at]) == ["It's burning gently."]
}

test "Sweep, the first wood and New fire change the line at once" {
  set_time_limit(3m)
  tab = open_fireplace()
  wait(100ms)
  tab.type("Damper", "0")

  // A young fire's flames last a long time on the air that's shut in.
  expect becomes_true(45s, () => line_of(tab) == smothered)
  tab.click("Sweep")
  wait(400ms)
  expect line_of(tab) == "The grate is empty. Lay some kindling, with logs over it."
  click_at(tab, 33.0, 42.0)
  wait(400ms)
  expect line_of(tab) == "The wood is cold. Put a match to the kindling."

  tab.click("Match")
  click_at(tab, 31.0, 44.5)
  expect becomes_true(10s, () => not line_of(tab).starts_with("The wood is cold."))
  tab.click("New fire")
  wait(400ms)
  expect line_of(tab) == "The wood is cold. Put a match to the kindling."
}

test "a lone log asks for kindling at once, and a New fire for a match" {
  set_time_limit(3m)
  tab = open_swept()
  tab.click("Log")
  click_at(tab, 33.0, 42.0)
  wait(200ms)
  expect line_of(tab) == "It's cold. Lay fresh kindling, and put a match to it."
  tab.click("New fire")
  wait(200ms)
  expect line_of(tab) == "The wood is cold. Put a match to the kindling."
}

test "the controls fit a phone" {
  set_time_limit(3m)
  tab = open_fireplace()
  tab.resize(360, 700)
  wait(500ms)
  for box in tab.bounding_boxes(css("button")) {
    expect box.x >= 0.0 and box.x + box.width <= 360.0
  }

  expect not tab.bounding_box(css("header")).overlaps(tab.bounding_box(css("aside")))
}

test "the air can be seen, fresh at the vents and full of gas over the wood" {
  set_time_limit(3m)
  tab = open_fireplace()
  wait(8s)
  tab.click("See air")
  look(tab)
  expect count_around(tab, 7.0, 45.0, color => color.b > color.r + 30 and color.b > color.g) > 20
  expect count_around(tab, 31.0, 15.0, color => color.g > color.r and color.g > color.b + 20) > 5
  expect tab.has_text(css("header"), "Blue is fresh air")
}

test "a held match has a flame, and lights the wall behind it" {
  set_time_limit(3m)
  tab = open_fireplace()
  wait(100ms)
  tab.click("Sweep")
  tab.click("Match")
  point_to(tab, 8.0, 30.0)
  look(tab)
  (unlit, dark_wall) = (color_of(tab, 8.0, 29.3), color_of(tab, 4.0, 30.0))
  tab.pointer_down()
  look(tab)
  expect is_flame(color_of(tab, 8.0, 29.3)) and not is_flame(unlit)
  expect color_of(tab, 4.0, 30.0).r > dark_wall.r + 15
}

fn is_ember(color: TestColor) -> Bool { color.r > 110 and color.r > color.g * 2 }

fn is_gray(color: TestColor) -> Bool { color.b > 40 and color.r < color.b * 2 }

test "a smothered fire shows smoke, glowing cracks and ash, but no flames" {
  set_time_limit(8m)
  tab = open_fireplace()
  look(tab)
  expect count_around(tab, 10.0, 20.0, is_gray) == 0 and not is_gray(color_of(tab, 31.0, 52.5))

  wait(70s)
  tab.type("Damper", "0")
  wait(12s)
  look(tab)
  look(tab)
  expect count_around(tab, 10.0, 20.0, is_gray) > 10
  expect count_around(tab, 33.0, 22.0, is_flame) == 0
  expect count_around(tab, 30.0, 35.0, is_ember) > 1
  expect color_of(tab, 31.0, 53.5).g > color_of(tab, 58.0, 53.5).g + 30
}

test "the tool in hand is drawn at the pointer" {
  set_time_limit(5m)
  tab = open_fireplace()
  wait(100ms)
  tab.click("Sweep")
  look(tab)

  // These are the middle of a log, the poker's shaft, the hinge of the tongs and the bellows'
  // nozzle.
  places = [
    ("Log", 44.0, 20.0), ("Poker", 36.4, 24.3), ("Tongs", 42.7, 30.9), ("Bellows", 33.0, 26.0),
  ]
  bare = places.map(((_, x, y)) => color_of(tab, x, y))
  for k, (tool, x, y) in places {
    tab.click(tool)
    point_to(tab, 33.0, 20.0)
    glance(tab)
    expect difference(color_of(tab, x, y), bare[k]) > 25
  }
}

test "wood is drawn where the tongs have carried it" {
  set_time_limit(3m)
  tab = open_fireplace()
  wait(100ms)
  tab.click("Sweep")
  tab.click("Round")
  click_at(tab, 22.5, 42.0)
  wait(1s)
  tab.click("Tongs")
  point_to(tab, 22.5, 41.5)
  tab.pointer_down()
  point_to(tab, 40.0, 20.0)
  wait(2s)
  look(tab)
  expect color_of(tab, 38.5, 19.0).g > 60 and color_of(tab, 21.0, 41.0).g < 30
}

test "the sound is off until it's asked for, and can be turned off again" {
  set_time_limit(3m)
  tab = open_fireplace()
  wait(100ms)
  for expected in ["false", "true", "false"] {
    expect tab.attribute("Sound", "aria-pressed") == expected
    tab.click("Sound")
    wait(3s)
  }
}

test "wood can be laid with the keyboard alone" {
  set_time_limit(3m)
  tab = open_fireplace()
  wait(100ms)
  tab.click("Sweep")
  tab.press("4")
  for _ in 0..5 { tab.press_in(css("canvas"), "left") }
  tab.press("space")
  wait(2s)
  look(tab)
  expect ledger_of(tab)[4] > 200
  expect color_of(tab, 21.3, 40.5).g > 50 and color_of(tab, 34.0, 40.5).g < 30
}

// How many pixels are yellow, in the dark just above the low end of the top log.
fn specks_above_the_log(tab: BrowserTab) -> Int {
  var count = 0
  for y in [20.0, 21.0, 22.0] {
    for k in 0..140 {
      if color_of(tab, 14.0 + F64(k) / 7.0, y).g > 110 { count += 1 }
    }
  }

  count
}

test "a jab at the embers throws sparks into the dark" {
  set_time_limit(8m)
  tab = open_fireplace()
  wait(70s)
  tab.type("Damper", "0")
  wait(5s)
  glance(tab)
  expect specks_above_the_log(tab) == 0
  click_at(tab, 31.0, 35.5)
  point_to(tab, 75.0, 30.0)
  wait(300ms)
  glance(tab)
  expect specks_above_the_log(tab) > 0
}

test "the grate's horns stand dark against the bricks" {
  set_time_limit(3m)
  tab = open_fireplace()
  look(tab)
  for x in [8.1, 57.9] {
    (iron, brick) = (color_of(tab, x, 39.4), color_of(tab, x, 37.0))
    expect brick.r - brick.b > (iron.r - iron.b) * 2
  }
}

// Sweeps the grate, and takes up rounds.
fn start_afresh(tab: BrowserTab) {
  wait(200ms)
  tab.click("Sweep")
  tab.click("Round")
  wait(200ms)
}

// Whether there's a round lying at each of three places along the grate.
fn rounds_on_the_grate(tab: BrowserTab) -> List<Bool> {
  tab.click("Match")
  wait(2s)
  glance(tab)
  [18.3, 35.1, 47.7].map(x => color_of(tab, x - 1.2, 40.5).g > 45)
}

test "a round that's laid while the GPU is away lands where it was put" {
  set_time_limit(3m)
  tab = open_fireplace()
  start_afresh(tab)
  point_to(tab, 18.3, 40.0)
  wait(200ms)
  tab.lose_gpu()
  wait(500ms)
  click_at(tab, 47.7, 40.0)
  wait(8s)
  expect rounds_on_the_grate(tab) == [false, false, true]
}

test "a stack that's laid by mouse, keys and finger is the same, whenever the GPU is lost" {
  set_time_limit(5m)
  lost_before = each(0..4)
  tab = open_fireplace()
  start_afresh(tab)
  for step in 0..4 {
    if step == lost_before { tab.lose_gpu() }
    wait(200ms)
    match step {
      0 => click_at(tab, 18.3, 40.0)
      1 => {
        for _ in 0..8 { tab.press("right") }
      }
      2 => tab.press("space")
      else => {
        touch(tab, 47.7, 40.0)
        tab.finger_up()
      }
    }
  }

  wait(8s)
  expect rounds_on_the_grate(tab) == [true, true, true]
  expect 700 < ledger_of(tab)[4] < 1200
}

test "a second finger doesn't move the round that the first is laying" {
  set_time_limit(3m)
  tab = open_fireplace()
  start_afresh(tab)
  touch(tab, 18.3, 40.0)
  touch(tab, 47.7, 40.0, finger: 2)
  tab.finger_up()
  tab.finger_up(finger: 2)
  expect rounds_on_the_grate(tab) == [true, false, false]
}

type Intrusion = tap | swipe | mouse

test "a tool obeys the finger that pressed it until that lifts, whatever other pointers do" {
  set_time_limit(5m)
  intrusion = each(Intrusion.all)
  tab = open_fireplace()
  start_afresh(tab)
  click_at(tab, 18.3, 40.0)
  tab.click("Tongs")
  wait(500ms)
  touch(tab, 18.3, 41.0)
  slide(tab, 47.7, 35.0)
  match intrusion {
    :tap => {
      touch(tab, 10.0, 20.0, finger: 2)
      tab.finger_up(finger: 2)
    }
    :swipe => {
      touch(tab, 10.0, 20.0, finger: 2)
      slide(tab, 18.3, 30.0, finger: 2)
    }
    :mouse => click_at(tab, 10.0, 20.0)
  }

  wait(1s)
  tab.finger_up()

  // The next press is obeyed, whichever pointer it's from.
  tab.press("4")
  click_at(tab, 35.1, 40.0)
  expect rounds_on_the_grate(tab) == [false, true, true]
}

const no_room = "There's no room for it there."
const hint_for_wood = "Click to lay it, or drag to tilt it first."

fn laid_in(tab: BrowserTab) -> Int { ledger_of(tab)[4] }

// Sweeps, and taps high in the firebox with Log every two seconds. It returns half a second after
// the first tap that lays nothing.
fn tap_until_refused(tab: BrowserTab) {
  wait(200ms)
  tab.click("Sweep")
  tab.click("Log")
  wait(500ms)
  picture = tab.bounding_box(css("canvas"))
  for _ in 0..12 {
    before = laid_in(tab)
    tab.finger_down(css("canvas"), picture.width / 2.0, picture.height * 0.18)
    tab.finger_up()
    wait(500ms)
    if laid_in(tab) == before { return }
    expect not tab.is_visible(no_room)
    wait(1500ms)
  }

  panic("a dozen logs don't fit")
}

test "a tap that's refused says that there's no room, and then the hint comes back" {
  set_time_limit(5m)
  tab = open_fireplace()
  tap_until_refused(tab)
  laid = laid_in(tab)
  expect tab.is_visible(no_room)
  wait(2s)
  expect tab.is_visible(no_room)
  wait(1500ms)
  expect tab.is_visible(hint_for_wood) and laid_in(tab) == laid
}

test "a very short window shows a refusal clear of the controls, but no hints" {
  set_time_limit(5m)
  tab = open_fireplace()
  tab.resize(800, 360)
  tap_until_refused(tab)
  expect tab.is_visible(no_room)
  wait(2s)
  expect tab.is_visible(no_room)
  words = tab.bounding_box(css(".hint"))
  expect words.y >= 0.0 and words.y + words.height <= 360.0
  expect not tab.bounding_boxes(css(".group")).any(group => group.overlaps(words))
  wait(1500ms)
  expect not tab.is_visible(css(".hint"))

  // Nor does it warn a mouse that's only hovering.
  tab.point_at(css("canvas"), 400.0, 65.0)
  wait(500ms)
  expect not tab.is_visible(css(".hint"))
  tab.resize(800, 600)
  expect tab.is_visible(no_room)
}

// A log that's stood on end doesn't fit over the opening stack.
fn stand_on_the_stack(tab: BrowserTab) {
  point_to(tab, 33.0, 16.0)
  tab.pointer_down()
  point_to(tab, 33.0, 8.0)
  tab.pointer_up()
}

fn open_with_log() -> BrowserTab {
  tab = open_fireplace()
  wait(200ms)
  tab.click("Log")
  tab
}

test "a refusal stays up when the mouse leaves the picture" {
  set_time_limit(3m)
  tab = open_with_log()
  stand_on_the_stack(tab)
  tab.hover("Sound")
  wait(2500ms)
  expect tab.is_visible(no_room) and laid_in(tab) == 4993
}

test "a tooltip waits for a refusal, which it would cover" {
  set_time_limit(3m)
  tab = open_with_log()
  stand_on_the_stack(tab)
  tab.hover("Damper")
  wait(2500ms)
  expect tab.is_visible(no_room) and not tab.is_visible(role(:tooltip))
  wait(1s)
  expect tab.is_visible(role(:tooltip))
}

test "a refusal gives way to the hint for another tool" {
  set_time_limit(3m)
  tab = open_with_log()
  stand_on_the_stack(tab)
  tab.hover("Sound")
  wait(1s)
  expect tab.is_visible(no_room)
  tab.click("Poker")
  wait(500ms)
  expect tab.is_visible("Press and drag to shove the wood. Jab a charred log to break it.")
}

type Means = finger | mouse | space_bar
type Trouble = no_trouble | slow_frames | lost_gpu

fn stand_on_the_stack_by(tab: BrowserTab, means: Means) {
  match means {
    :finger => {
      touch(tab, 33.0, 16.0)
      slide(tab, 33.0, 8.0)
      tab.finger_up()
    }
    :mouse => stand_on_the_stack(tab)
    :space_bar => {
      point_to(tab, 33.0, 16.0)
      tab.focus(css("canvas"))
      tab.key_down("space")
      for _ in 0..4 { tab.press("up") }
      tab.key_up("space")
    }
  }
}

test "a refusal shows for three seconds by the clock, however the wood was let go" {
  set_time_limit(10m)
  trouble = each(Trouble.all)
  tab = open_with_log()
  match trouble {
    :no_trouble => {}

    // The fire's own time then runs at under a third of the clock's.
    :slow_frames => tab.set_frame_rate(4)
    :lost_gpu => tab.lose_gpu(missing_for: 1m)
  }

  wait(300ms)
  for means in Means.all {
    stand_on_the_stack_by(tab, means)

    // There's room for a log here, lying down.
    point_to(tab, 33.0, 8.0)
    for pause in [490ms, 500ms, 500ms, 500ms, 500ms, 500ms] {
      wait(pause)
      expect tab.is_visible(no_room)
    }

    wait(400ms)
    expect tab.is_visible(hint_for_wood) and laid_in(tab) == 4993
  }
}

type Sequel = same_tool | right_click | refusal | laying | tool_and_back | sweep | new_fire

// For how many half seconds the words are still seen, if the sequel is 1.2 s after the refusal.
table halves_left_after(sequel: Sequel) -> Int {
  :same_tool or :right_click => 3
  :refusal                   => 6
  else                       => 0
}

test "a refusal is only cut short by laying wood, another tool or another fire" {
  set_time_limit(10m)
  tab = open_fireplace()
  wait(200ms)
  for sequel in Sequel.all {
    tab.click("New fire")
    tab.click("Log")
    click_at(tab, 33.0, 16.0)

    // Sweep chooses kindling, so with that in hand it doesn't change the tool.
    tab.click("Kindling")
    wait(1s)
    stand_on_the_stack(tab)
    wait(1200ms)
    expect tab.is_visible(no_room)
    match sequel {
      :same_tool => tab.press("5")
      :right_click => tab.right_click(css("canvas"))
      :refusal => stand_on_the_stack(tab)
      :laying => click_at(tab, 33.0, 8.0)
      :tool_and_back => {
        tab.press("1")
        tab.press("5")
      }
      :sweep => tab.click("Sweep")
      :new_fire => tab.click("New fire")
    }

    tab.hover("Sound")
    var halves_left = 0
    for _ in 0..7 {
      wait(490ms)
      if tab.is_visible(no_room) { halves_left += 1 }
    }

    expect (sequel, halves_left) == (sequel, halves_left_after(sequel))
  }
}

// ## The shovel

const bucket_x = 63.5
const bucket_y = 49.0

test "the ledger has a line for the bucket once that has a gram, until the fire is replaced" {
  set_time_limit(10m)
  tab = open_fireplace()
  wait(60s)
  tab.press("8")
  expect tab.is_visible("Drag through the ash. Let go over the bucket, or the embers.")
  expect tab.texts(css("dt")) == ["Wood", "Charcoal", "Ash", "Gas", "Laid"]

  // These all come within a frame, and the straight way to the bucket has no ash on it.
  point_to(tab, 10.0, 30.0)
  tab.pointer_down()
  for (x, y) in [(10.0, 52.0), (55.0, 52.0), (bucket_x, bucket_y)] { point_to(tab, x, y) }
  tab.pointer_up()
  wait(400ms)
  expect tab.texts(css("dt")) == ["Wood", "Charcoal", "Ash", "In the bucket", "Gas", "Laid"]
  [wood, charcoal, ash, bucket, gas, laid] = ledger_of(tab) else panic("six figures")
  expect bucket == 6 and ash > bucket and wood + charcoal + ash + gas == laid

  // There's a little on the shovel by now too.
  point_to(tab, 10.0, 52.0)
  tab.pointer_down()
  point_to(tab, 55.0, 52.0)
  tab.focus(each("Sweep", "New fire"))
  tab.press("enter")
  tab.pointer_up()
  wait(400ms)
  expect tab.texts(css("dt")) == ["Wood", "Charcoal", "Ash", "Gas", "Laid"]
  expect ledger_of(tab)[2] == 0
}

// The part of a window that shows the picture between two corners.
fn box_of(window: BoundingBox, from: (F64, F64), to: (F64, F64)) -> BoundingBox {
  cell = min(window.height / 72.0, window.width / 70.0)
  BoundingBox {
    x: window.width / 2.0 + (from.0 - 33.0) * cell,
    y: window.height * 0.53 + (from.1 - 33.0) * cell,
    width: (to.0 - from.0) * cell,
    height: (to.1 - from.1) * cell,
  }
}

fn bucket_in(window: BoundingBox) -> BoundingBox { box_of(window, (59.5, 47.3), (67.5, 57.0)) }

// This takes in the horns, and the rail that the bars stand on.
fn bars_in(window: BoundingBox) -> BoundingBox { box_of(window, (7.0, 38.4), (59.0, 47.1)) }

// Where a place in the picture is in the window, whatever its size.
fn pixel_of(tab: BrowserTab, x: F64, y: F64) -> (F64, F64) {
  place = box_of(tab.bounding_box(css("canvas")), (x, y), (x, y))
  (place.x, place.y)
}

fn expect_bucket_and_controls_in_view(tab: BrowserTab) {
  window = tab.bounding_box(css("canvas"))
  bucket = bucket_in(window)
  expect bucket.x + bucket.width <= window.width and bucket.y + bucket.height <= window.height
  (words, groups) =
    (tab.bounding_boxes(css("header, aside, .hint")), tab.bounding_boxes(css(".group")))
  expect not (words + groups).any(box => box.overlaps(bucket))
  expect not groups.any(group => group.overlaps(bars_in(window)))

  tools = tab.bounding_boxes(css(".tools button"))
  expect tools.size == 8 and not tab.overflows_horizontally(css(".tools"))
  others = tab.bounding_boxes(css(".others > *"))
  expect not tab.overflows_horizontally(css(".others"))
  for box in tools + others {
    expect box.x >= 0.0 and box.x + box.width <= window.width and box.width >= 20.0
    expect box.y + box.height <= window.height and not words.any(other => other.overlaps(box))
  }

  // A slip from Take back mustn't hit New fire or Sweep.
  [take_back, _, _, _, new_fire, sweep] = others else panic("six other controls")
  expect min(new_fire.x, sweep.x) - (take_back.x + take_back.width) > 100.0
}

test "the bucket, the eight tools and the other controls have nothing over them, in windows of many shapes" {
  set_time_limit(20m)
  tab = open_fireplace()
  wait(100ms)

  // The layout needs no frames, and the first at each size would be slow.
  for width in [320, 375, 480, 540, 600, 700, 840, 1100, 1920] {
    for height in [320, 400, 500, 560, 600, 640, 700, 840, 1080] {
      tab.resize(width, height)
      expect_bucket_and_controls_in_view(tab)
    }
  }
}

fn press_times(tab: BrowserTab, key: Str, times: Int) {
  for _ in 0..times { tab.press(key) }
}

// Takes the shovel to the bucket and this many key presses back, and drags it there along the bed.
fn shovel_by_keys(tab: BrowserTab, presses: Int) {
  tab.press_in(css("canvas"), "8")
  press_times(tab, "down", 16)
  press_times(tab, "right", 16)
  press_times(tab, "left", presses)
  tab.key_down("space")
  press_times(tab, "right", presses)
  tab.key_up("space")
  wait(400ms)
}

fn shovel_by_finger(tab: BrowserTab, from_x: F64) {
  (start, end) = (pixel_of(tab, from_x, 52.0), pixel_of(tab, bucket_x, 52.0))
  tab.finger_down(css("canvas"), start.0, start.1)
  tab.finger_move(css("canvas"), end.0, end.1)
  tab.finger_up()
  wait(400ms)
}

// Where the keys and a finger each begin to dig in a window, and what the bucket has after each.
data Turn { window: (Int, Int), presses: Int, after_keys: Int, finger_x: F64, after_finger: Int }

// One fire's ash is four loads. The first window has two full ones, and the others share the rest.
const turns: List<Turn> = [
  Turn { window: (1100, 700), presses: 15, after_keys: 30, finger_x: 8.0, after_finger: 60 },
  Turn { window: (390, 800), presses: 7, after_keys: 74, finger_x: 43.5, after_finger: 92 },
  Turn { window: (800, 360), presses: 17, after_keys: 112, finger_x: 2.0, after_finger: 123 },
]

test "the keys and a finger each put ash in the bucket, in a large, a tall and a short window" {
  set_time_limit(20m)
  tab = open_fireplace()
  for turn in turns {
    tab.resize(turn.window.0, turn.window.1)
    wait(3m)
  }

  expect ledger_of(tab) == [0, 0, 123, 4870, 4993]
  for turn in turns {
    tab.resize(turn.window.0, turn.window.1)
    wait(200ms)
    shovel_by_keys(tab, turn.presses)
    expect ledger_of(tab) == [0, 0, 123, turn.after_keys, 4870, 4993]
    shovel_by_finger(tab, turn.finger_x)
    expect ledger_of(tab) == [0, 0, 123, turn.after_finger, 4870, 4993]
    expect_bucket_and_controls_in_view(tab)
  }
}

// Ash is the palest thing in the firebox, and isn't as orange as a flame or the bricks.
fn is_ash(color: TestColor) -> Bool { color.g > 45 and color.b > 30 and color.r < color.g * 2 }

test "the picture has the shovel's load, its dent, ash falling, and the bucket filling" {
  set_time_limit(10m)
  tab = open_fireplace()
  wait(120s)
  tab.press("8")
  point_to(tab, 10.0, 20.0)
  look(tab)
  expect is_ash(color_of(tab, 31.0, 53.0)) and not is_ash(color_of(tab, 10.0, 19.0))
  expect is_gray(color_of(tab, bucket_x, 54.5)) and not is_ash(color_of(tab, bucket_x, 50.15))

  point_to(tab, 8.0, 52.0)
  tab.pointer_down()
  for (x, y) in [(55.0, 52.0), (10.0, 20.0)] { point_to(tab, x, y) }
  look(tab)
  expect not is_ash(color_of(tab, 31.0, 53.0)) and is_ash(color_of(tab, 10.0, 19.0))

  bare_wall = count_around(tab, 9.0, 26.0, is_ash)
  tab.pointer_up()
  look(tab)
  expect count_around(tab, 9.0, 26.0, is_ash) > bare_wall + 3

  point_to(tab, 2.0, 52.0)
  tab.pointer_down()
  point_to(tab, bucket_x, 52.0)
  tab.pointer_up()
  point_to(tab, 10.0, 20.0)
  wait(2s)
  glance(tab)
  expect is_ash(color_of(tab, bucket_x, 50.15)) and not is_ash(color_of(tab, 10.0, 19.0))
}

// Drags the shovel along the bed, and tips it from above a place on the grate.
fn tip_a_load(tab: BrowserTab, x: F64) {
  point_to(tab, 4.0, 52.0)
  tab.pointer_down()
  point_to(tab, 57.0, 52.0)
  point_to(tab, x, 25.0)
  tab.pointer_up()
}

fn is_dull_glow(color: TestColor) -> Bool { 70 < color.r < 220 and color.r > color.g * 2 }

// How many pixels have a kind of color, in three lines across the embers on the right.
fn count_on_embers(tab: BrowserTab, is_wanted: fn(TestColor) -> Bool) -> Int {
  var count = 0
  for y in [41.5, 42.3, 43.1] {
    for k in 0..56 {
      if is_wanted(color_of(tab, 40.0 + F64(k) / 7.0, y)) { count += 1 }
    }
  }

  count
}

test "banked embers are a gray heap with a dull glow, and aren't promised even with no GPU" {
  set_time_limit(20m)
  tab = open_fireplace()
  wait(300s)
  look(tab)
  expect line_of(tab) == "The embers are glowing. They'd light new wood."
  expect count_on_embers(tab, is_gray) < 20

  tab.lose_gpu()
  wait(200ms)
  tab.press("8")
  for x in [16.5, 33.0, 49.5] { tip_a_load(tab, x) }
  wait(200ms)
  expect line_of(tab) == "The embers are banked. Uncover them to wake the fire."

  point_to(tab, 10.0, 15.0)
  wait(10s)
  look(tab)
  expect count_on_embers(tab, is_gray) > 100 and count_on_embers(tab, is_dull_glow) > 2
  expect count_on_embers(tab, is_flame) == 0
}

// ## Taking wood back

fn lay_wood(tab: BrowserTab, tool: Str) {
  tab.click(tool)
  click_at(tab, 33.0, 12.0)
  wait(3s)
}

fn open_swept() -> BrowserTab {
  tab = open_fireplace()
  wait(200ms)
  tab.click("Sweep")
  tab
}

test "Take back removes a round, a stick and a log in turn, and is then dimmed" {
  set_time_limit(5m)
  tab = open_swept()
  for tool in ["Log", "Kindling", "Round"] { lay_wood(tab, tool) }
  expect ledger_of(tab) == [2074, 0, 0, 0, 2074]
  for grams in [1783, 1635, 0] {
    expect not tab.is_disabled("Take back")
    tab.click("Take back")
    wait(1s)
    expect ledger_of(tab) == [grams, 0, 0, 0, grams]
  }

  expect tab.is_disabled("Take back") and tab.attribute("Round", "aria-pressed") == "true"
  wait(4s)
  expect line_of(tab) == "The grate is empty. Lay some kindling, with logs over it."
}

test "Backspace takes a log off a New fire, but none of that stack, nor a log from before it" {
  set_time_limit(5m)
  tab = open_fireplace()
  wait(200ms)
  expect tab.is_disabled("Take back")
  if each(false, true) {
    tab.click("Sweep")
    lay_wood(tab, "Log")
  }

  tab.click("New fire")
  wait(200ms)
  expect tab.is_disabled("Take back")
  tab.press("backspace")
  wait(400ms)
  expect ledger_of(tab) == [4993, 0, 0, 0, 4993]

  lay_wood(tab, "Log")
  expect laid_in(tab) == 6956
  press_times(tab, "backspace", 2)
  wait(400ms)
  expect ledger_of(tab) == [4993, 0, 0, 0, 4993] and tab.attribute("Log", "aria-pressed") == "true"
}

test "Take back is dimmed once a log has had its 30 seconds" {
  set_time_limit(5m)
  tab = open_swept()
  lay_wood(tab, "Log")
  wait(17s)
  lay_wood(tab, "Kindling")
  wait(12s)
  tab.click("Take back")
  wait(400ms)
  expect ledger_of(tab) == [1635, 0, 0, 0, 1635] and tab.is_disabled("Take back")
}

test "Backspace takes a log out of the tongs, and out of the picture" {
  set_time_limit(5m)
  tab = open_swept()
  lay_wood(tab, "Log")
  tab.click("Tongs")
  point_to(tab, 33.0, 41.5)
  tab.pointer_down()
  point_to(tab, 33.0, 20.0)
  wait(1s)
  glance(tab)
  with_log = color_of(tab, 22.0, 20.0)
  tab.press("backspace")
  glance(tab)
  expect difference(color_of(tab, 22.0, 20.0), with_log) > 25

  point_to(tab, 45.0, 35.0)
  tab.pointer_up()
  wait(400ms)
  expect ledger_of(tab) == [0, 0, 0, 0, 0] and tab.attribute("Tongs", "aria-pressed") == "true"
}

test "Backspace takes one piece however long it's held, even one that no frame has shown" {
  set_time_limit(5m)
  tab = open_swept()
  lay_wood(tab, "Log")
  if each(false, true) { tab.lose_gpu() }
  click_at(tab, 33.0, 12.0)
  tab.key_down("backspace")
  for _ in 0..3 { tab.key_repeat("backspace") }
  tab.key_up("backspace")
  wait(8s)
  expect laid_in(tab) == 1635

  tab.press_in("Damper", "backspace")
  wait(400ms)
  expect laid_in(tab) == 0
}

test "a finger can take back a log in any window, and lays no more even when that's dimmed" {
  set_time_limit(10m)
  tab = open_fireplace()
  for (width, height) in [(1100, 700), (390, 800), (800, 360), (320, 320)] {
    tab.resize(width, height)
    wait(200ms)
    expect_bucket_and_controls_in_view(tab)
    for label in ["Sweep", "Log"] { tab.tap(label) }
    (x, y) = pixel_of(tab, 33.0, 35.0)
    tab.finger_down(css("canvas"), x, y)
    tab.finger_up()
    wait(400ms)
    expect laid_in(tab) == 1635

    tab.tap("Take back")
    wait(400ms)
    expect laid_in(tab) == 0 and tab.is_disabled("Take back")
    tab.finger_down(css(".others"), 15.0, 15.0)
    tab.finger_up()
    wait(400ms)
    expect laid_in(tab) == 0
  }

  // The button had the focus when it was dimmed.
  tab.press("1")
  expect tab.attribute("Poker", "aria-pressed") == "true"
}

// ## Touch screens

test "on a touch screen the bucket and the bars are clear, and a finger lights the lowest stick" {
  set_time_limit(10m)
  tab = open_fireplace(has_touch_screen: true)
  for (width, height) in [(800, 360), (568, 320), (480, 320), (320, 320), (390, 800)] {
    tab.resize(width, height)
    wait(200ms)
    expect_bucket_and_controls_in_view(tab)

    tab.tap("New fire")
    (x, y) = pixel_of(tab, 24.5, 43.8)
    tab.finger_down(css("canvas"), x, y)
    wait(400ms)
    expect line_of(tab) == "The wood is cold. Put a match to the kindling."
    wait(4s)
    tab.finger_up()
    expect line_of(tab) == "It's burning gently."
    expect tab.attribute("Match", "aria-pressed") == "true"
  }
}

// Resizes the window, and returns the boxes of the two groups of controls and all that's in them.
fn controls_clear_of_the_fire(tab: BrowserTab, width: Int, height: Int) -> List<BoundingBox> {
  tab.resize(width, height)
  window = BoundingBox { x: 0.0, y: 0.0, width: F64(width), height: F64(height) }
  controls = tab.bounding_boxes(css(".group, .group > *"))
  in_the_way =
    controls.count(box => box.overlaps(bucket_in(window)) or box.overlaps(bars_in(window)))
  expect (width, height, in_the_way) == (width, height, 0)
  for box in controls {
    expect box.x >= 0.0 and box.x + box.width <= window.width
    expect box.y >= 0.0 and box.y + box.height <= window.height
  }

  controls
}

// The controls have least room just where style.css gives them more, so these are on those edges.
const tight_windows: List<(Int, Int)> = [
  (320, 320), (320, 417), (320, 481), (327, 481), (328, 481), (352, 518), (359, 529), (368, 481),
  (369, 481), (406, 417), (480, 417), (532, 320), (533, 320), (533, 417), (550, 481), (561, 320),
  (561, 417), (587, 689), (608, 689), (609, 609), (833, 481), (896, 481),
]

test "in any window the controls are clear of the fire, and a finger's are as large as a mouse's" {
  set_time_limit(20m)
  (mouse, touch_screen) = (open_fireplace(), open_fireplace(has_touch_screen: true))
  wait(100ms)

  // Where there's room, a finger still gets taller buttons.
  expect touch_screen.bounding_box("Poker").height > mouse.bounding_box("Poker").height

  // Most of the drawn windows are small.
  var rng = random.new(1), windows = tight_windows
  for most in [100, 300, 700] {
    for _ in 0..20 {
      windows.push((320 + rng.below(most * 2), 320 + rng.below(most)))
    }
  }

  for (width, height) in windows {
    for_mouse = controls_clear_of_the_fire(mouse, width, height)
    for k, box in controls_clear_of_the_fire(touch_screen, width, height) {
      expect box.width >= for_mouse[k].width and box.height >= for_mouse[k].height
    }
  }
}
