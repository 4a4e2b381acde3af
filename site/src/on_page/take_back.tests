// The Take back button and its key.
import test_tabs { BrowserTab, css, wait }
import ../lines { empty }
import ./colors { color_of, difference, glance }
import ./layout { expect_clear_layout }
import ./tabs {
  Figures, click_at, ledger_of, line_of, only_wood, open_fireplace, open_swept, point_to,
  press_times, resized, touch,
}

with test_tabs

fn lay_wood(tab: BrowserTab, tool: Str) {
  tab.click(tool)
  click_at(tab, 33.0, 12.0)
  wait(3s)
}

test "Take back removes a round, a stick and a log in turn, and is then dimmed" {
  set_time_limit(5m)
  tab = open_swept()
  for tool in ["Log", "Kindling", "Round"] { lay_wood(tab, tool) }
  expect ledger_of(tab) == only_wood(2074)
  for grams in [1783, 1635, 0] {
    expect not tab.is_disabled("Take back")
    tab.click("Take back")
    wait(1s)
    expect ledger_of(tab) == only_wood(grams)
  }

  expect tab.is_disabled("Take back") and tab.attribute("Round", "aria-pressed") == "true"
  wait(4s)
  expect line_of(tab) == empty
}

test "Backspace takes a log off a New fire, but none of that stack, nor a log from before it" {
  set_time_limit(5m)
  tab = open_fireplace()
  wait(200ms)
  expect tab.is_disabled("Take back")
  if each(false, true) {
    tab.click("Sweep")
    lay_wood(tab, "Log")
  }

  tab.click("New fire")
  wait(200ms)
  expect tab.is_disabled("Take back")
  tab.press("backspace")
  wait(400ms)
  expect ledger_of(tab) == only_wood(4993)

  lay_wood(tab, "Log")
  expect ledger_of(tab).laid == 6956
  press_times(tab, "backspace", 2)
  wait(400ms)
  expect ledger_of(tab) == only_wood(4993) and tab.attribute("Log", "aria-pressed") == "true"
}

test "Take back is dimmed once a log has had its 30 seconds" {
  set_time_limit(5m)
  tab = open_swept()
  lay_wood(tab, "Log")
  wait(17s)
  lay_wood(tab, "Kindling")
  wait(12s)
  tab.click("Take back")
  wait(400ms)
  expect ledger_of(tab) == only_wood(1635) and tab.is_disabled("Take back")
}

test "Backspace takes a log out of the tongs, and out of the picture" {
  set_time_limit(5m)
  tab = open_swept()
  lay_wood(tab, "Log")
  tab.click("Tongs")
  point_to(tab, 33.0, 41.5)
  tab.pointer_down()
  point_to(tab, 33.0, 20.0)
  wait(1s)
  glance(tab)
  with_log = color_of(tab, 22.0, 20.0)
  tab.press("backspace")
  glance(tab)
  expect difference(color_of(tab, 22.0, 20.0), with_log) > 25

  point_to(tab, 45.0, 35.0)
  tab.pointer_up()
  wait(400ms)
  expect ledger_of(tab) == Figures {} and tab.attribute("Tongs", "aria-pressed") == "true"
}

test "Backspace takes one piece however long it's held, even one that no frame has shown" {
  set_time_limit(5m)
  tab = open_swept()
  lay_wood(tab, "Log")
  if each(false, true) { tab.lose_gpu() }
  click_at(tab, 33.0, 12.0)
  tab.key_down("backspace")
  for _ in 0..3 { tab.key_repeat("backspace") }
  tab.key_up("backspace")
  wait(8s)
  expect ledger_of(tab).laid == 1635

  tab.press_in("Damper", "backspace")
  wait(400ms)
  expect ledger_of(tab).laid == 0
}

test "a finger can take back a log in any window, and lays no more even when that's dimmed" {
  set_time_limit(10m)
  tab = open_fireplace()
  for (width, height) in [(1100, 700), (390, 800), (800, 360), (320, 320)] {
    window = resized(tab, width, height)
    wait(200ms)
    expect_clear_layout(tab, window)
    for label in ["Sweep", "Log"] { tab.tap(label) }
    touch(tab, 33.0, 35.0, window: window)
    tab.finger_up()
    wait(400ms)
    expect ledger_of(tab).laid == 1635

    tab.tap("Take back")
    wait(400ms)
    expect ledger_of(tab).laid == 0 and tab.is_disabled("Take back")
    tab.finger_down(css(".others"), 15.0, 15.0)
    tab.finger_up()
    wait(400ms)
    expect ledger_of(tab).laid == 0
  }

  // The button had the focus when it was dimmed.
  tab.press("1")
  expect tab.attribute("Poker", "aria-pressed") == "true"
}
