// The line under the title, as the page shows it. Times are from opening the page.
import test_tabs { BrowserTab, becomes_true, wait }
import ../lines { blazing, cold, empty, gentle, no_kindling, smothered }
import ./tabs { click_at, line_of, open_fireplace, open_swept, point_to }

with test_tabs

// Adds what the line says at each tenth of a second.
fn read_for(tab: BrowserTab, time: Duration, edit lines: List<Text>) {
  for _ in 0..time.ms() / 100 {
    wait(100ms)
    lines.push(line_of(tab))
  }
}

fn changes_in(lines: [Text]) -> List<Int> {
  var changes = List<Int>()
  for at in 1..lines.size {
    if lines[at] != lines[at - 1] { changes.push(at) }
  }

  changes
}

// It's 1:25, the damper was shut at 1:00, and the bellows are at the left end of the kindling.
fn open_smothered() -> BrowserTab {
  tab = open_fireplace()
  wait(60s)
  tab.type("Damper", "0")
  wait(25s)
  tab.click("Bellows")
  point_to(tab, 22.0, 44.0)
  expect line_of(tab) == smothered
  tab
}

test "the page says that a damped fire is burning gently, until the damper is shut" {
  set_time_limit(10m)
  tab = open_fireplace()
  wait(60s)
  tab.type("Damper", "60")
  wait(60s)
  expect line_of(tab) == gentle
  tab.type("Damper", "0")
  wait(20s)
  expect line_of(tab) == smothered
}

test "the line settles while the bellows are held down, and is smothered again after" {
  set_time_limit(10m)
  tab = open_smothered()
  var held: List<Text> = [line_of(tab)], after = List<Text>()
  tab.pointer_down()
  read_for(tab, 20s, edit held)
  expect changes_in(held).size <= 2
  expect held[60..].all(line => line == blazing or line == gentle)

  tab.pointer_up()
  wait(7900ms)
  read_for(tab, 7100ms, edit after)
  expect after.all(line => line == smothered)
}

test "the line changes just once while the bellows are tapped" {
  set_time_limit(10m)
  tab = open_smothered()
  var lines: List<Text> = [line_of(tab)]
  for _ in 0..15 {
    click_at(tab, 22.0, 44.0)
    read_for(tab, 2s, edit lines)
  }

  expect changes_in(lines).size == 1 and lines.last() == blazing
}

test "a line stays up for three seconds by the clock, though the fire catches sooner" {
  set_time_limit(10m)
  tab = open_fireplace()
  tab.set_frame_rate(each(15, 144))
  wait(100ms)
  var lines: List<Text> = [line_of(tab)]
  tab.click("New fire")
  click_at(tab, 25.0, 44.0)
  read_for(tab, 5s, edit lines)
  [cold_at, lit_at] = changes_in(lines) else panic("two changes")
  expect lines[lit_at] == gentle
  expect 30 <= lit_at - cold_at <= 32
}

test "the page doesn't say that a fire is dying as it's lit from under the bars" {
  set_time_limit(3m)
  tab = open_fireplace()
  wait(100ms)
  tab.click("New fire")
  wait(5s)
  var lines: List<Text> = [line_of(tab)]
  point_to(tab, 23.5, 46.5)
  tab.pointer_down()
  read_for(tab, 7s, edit lines)
  expect lines[0] == cold
  expect changes_in(lines).map(at => lines[at]) == [gentle]
}

test "Sweep, the first wood and New fire change the line at once" {
  set_time_limit(12m)
  tab = open_fireplace()
  wait(100ms)
  tab.type("Damper", "0")

  // A young fire's flames last a long time on the air that's shut in.
  expect becomes_true(45s, () => line_of(tab) == smothered)
  tab.click("Sweep")
  wait(400ms)
  expect line_of(tab) == empty
  click_at(tab, 33.0, 42.0)
  wait(400ms)
  expect line_of(tab) == cold

  tab.click("Match")
  click_at(tab, 31.0, 44.5)
  expect becomes_true(10s, () => line_of(tab) != cold)
  tab.click("New fire")
  wait(400ms)
  expect line_of(tab) == cold
}

test "a lone log asks for kindling at once, and a New fire for a match" {
  set_time_limit(3m)
  tab = open_swept()
  tab.click("Log")
  click_at(tab, 33.0, 42.0)
  wait(200ms)
  expect line_of(tab) == no_kindling
  tab.click("New fire")
  wait(200ms)
  expect line_of(tab) == cold
}
