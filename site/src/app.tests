// The page as a whole: its controls, its pointers and its GPU. on_page/ has the other page tests.
import test_tabs { BrowserTab, becomes_true, css, open_tab, wait }
import ./lines { cold, empty, gentle, smothered }
import ./on_page/colors { color_of, count_around, glance, is_flame, look }
import ./on_page/tabs {
  Figures, click_at, ledger_of, only_wood, open_fireplace, open_swept, point_to, slide, touch,
}

with test_tabs

fn open_swept_with_round() -> BrowserTab {
  tab = open_swept()
  tab.click("Round")
  wait(200ms)
  tab
}

// Whether there's a round lying at each of three places along the grate.
fn rounds_on_the_grate(tab: BrowserTab) -> List<Bool> {
  tab.click("Match")
  wait(2s)
  glance(tab)
  [18.3, 35.1, 47.7].map(x => color_of(tab, x - 1.2, 40.5).g > 45)
}

// ## The controls

test "a fire can be swept out, and a new one built and lit" {
  set_time_limit(3m)
  tab = open_fireplace()
  wait(1s)
  tab.click("Sweep")
  wait(1s)
  expect tab.is_visible(empty)
  expect ledger_of(tab) == Figures {}

  for _ in 0..3 {
    click_at(tab, 33.0, 42.0)
    wait(500ms)
  }

  expect tab.is_visible(cold)
  expect 300 < ledger_of(tab).wood < 450

  tab.press("6")
  expect tab.is_visible("Hold it under thin wood, or let it drop.")
  click_at(tab, 31.0, 44.5)
  wait(6s)
  expect tab.is_visible(gentle)
}

test "the damper smothers the fire, and a new fire opens it again" {
  set_time_limit(10m)
  tab = open_fireplace()
  wait(10s)
  tab.type("Damper", "0")
  expect becomes_true(25s, () => tab.is_visible(smothered))
  tab.click("New fire")
  wait(1s)
  expect tab.value("Damper") == "100" and tab.attribute("Match", "aria-pressed") == "true"
  expect ledger_of(tab) == only_wood(4993)
}

test "the sound is off until it's asked for, and can be turned off again" {
  set_time_limit(3m)
  tab = open_fireplace()
  wait(100ms)
  for expected in ["false", "true", "false"] {
    expect tab.attribute("Sound", "aria-pressed") == expected
    tab.click("Sound")
    wait(3s)
  }
}

test "wood can be laid with the keyboard alone" {
  set_time_limit(3m)
  tab = open_fireplace()
  wait(100ms)
  tab.click("Sweep")
  tab.press("4")
  for _ in 0..5 { tab.press_in(css("canvas"), "left") }
  tab.press("space")
  wait(2s)
  look(tab)
  expect ledger_of(tab).laid > 200
  expect color_of(tab, 21.3, 40.5).g > 50 and color_of(tab, 34.0, 40.5).g < 30
}

// ## Several pointers

test "a second finger doesn't move the round that the first is laying" {
  set_time_limit(3m)
  tab = open_swept_with_round()
  touch(tab, 18.3, 40.0)
  touch(tab, 47.7, 40.0, finger: 2)
  tab.finger_up()
  tab.finger_up(finger: 2)
  expect rounds_on_the_grate(tab) == [true, false, false]
}

type Intrusion = tap | swipe | mouse

test "a tool obeys the finger that pressed it until that lifts, whatever other pointers do" {
  set_time_limit(5m)
  intrusion = each(Intrusion.all)
  tab = open_swept_with_round()
  click_at(tab, 18.3, 40.0)
  tab.click("Tongs")
  wait(500ms)
  touch(tab, 18.3, 41.0)
  slide(tab, 47.7, 35.0)
  match intrusion {
    :tap => {
      touch(tab, 10.0, 20.0, finger: 2)
      tab.finger_up(finger: 2)
    }
    :swipe => {
      touch(tab, 10.0, 20.0, finger: 2)
      slide(tab, 18.3, 30.0, finger: 2)
    }
    :mouse => click_at(tab, 10.0, 20.0)
  }

  wait(1s)
  tab.finger_up()

  // The next press is obeyed, whichever pointer it's from.
  tab.press("4")
  click_at(tab, 35.1, 40.0)
  expect rounds_on_the_grate(tab) == [false, true, true]
}

// ## The GPU

test "a browser with no GPU is told that it needs one" {
  expect open_tab("/").is_visible("This page needs WebGPU.")
}

test "the fire carries on after the GPU has been lost" {
  set_time_limit(3m)
  tab = open_fireplace()
  wait(1s)
  tab.lose_gpu()
  wait(8s)
  look(tab)
  expect count_around(tab, 27.0, 41.0, is_flame) > 1
  expect color_of(tab, -5.0, 40.0).r > 15
}

test "a round that's laid while the GPU is away lands where it was put" {
  set_time_limit(3m)
  tab = open_swept_with_round()
  point_to(tab, 18.3, 40.0)
  wait(200ms)
  tab.lose_gpu()
  wait(500ms)
  click_at(tab, 47.7, 40.0)
  wait(8s)
  expect rounds_on_the_grate(tab) == [false, false, true]
}

test "a stack that's laid by mouse, keys and finger is the same, whenever the GPU is lost" {
  set_time_limit(5m)
  lost_before = each(0..4)
  tab = open_swept_with_round()
  for step in 0..4 {
    if step == lost_before { tab.lose_gpu() }
    wait(200ms)
    match step {
      0 => click_at(tab, 18.3, 40.0)
      1 => {
        for _ in 0..8 { tab.press("right") }
      }
      2 => tab.press("space")
      else => {
        touch(tab, 47.7, 40.0)
        tab.finger_up()
      }
    }
  }

  wait(8s)
  expect rounds_on_the_grate(tab) == [true, true, true]
  expect 700 < ledger_of(tab).laid < 1200
}
