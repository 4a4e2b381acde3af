// What the hint says when wood is let go and there's no room for it.
import test_tabs { BrowserTab, css, role, wait }
import ./tabs { click_at, ledger_of, open_fireplace, point_to, slide, touch }

with test_tabs

const no_room = "There's no room for it there."
const hint_for_wood = "Click to lay it, or drag to tilt it first."

fn open_with_log() -> BrowserTab {
  tab = open_fireplace()
  wait(200ms)
  tab.click("Log")
  tab
}

// Sweeps, and taps high in the firebox with Log every two seconds. It returns half a second after
// the first tap that lays nothing.
fn tap_until_refused(tab: BrowserTab) {
  wait(200ms)
  tab.click("Sweep")
  tab.click("Log")
  wait(500ms)
  picture = tab.bounding_box(css("canvas"))
  for _ in 0..12 {
    before = ledger_of(tab).laid
    tab.finger_down(css("canvas"), picture.width / 2.0, picture.height * 0.18)
    tab.finger_up()
    wait(500ms)
    if ledger_of(tab).laid == before { return }
    expect not tab.is_visible(no_room)
    wait(1500ms)
  }

  panic("a dozen logs don't fit")
}

// A log that's stood on end doesn't fit over the opening stack.
fn stand_on_the_stack(tab: BrowserTab) {
  point_to(tab, 33.0, 16.0)
  tab.pointer_down()
  point_to(tab, 33.0, 8.0)
  tab.pointer_up()
}

test "a tap that's refused says that there's no room, and then the hint comes back" {
  set_time_limit(5m)
  tab = open_fireplace()
  tap_until_refused(tab)
  laid = ledger_of(tab).laid
  expect tab.is_visible(no_room)
  wait(2s)
  expect tab.is_visible(no_room)
  wait(1500ms)
  expect tab.is_visible(hint_for_wood) and ledger_of(tab).laid == laid
}

test "a very short window shows a refusal clear of the controls, but no hints" {
  set_time_limit(5m)
  tab = open_fireplace()
  tab.resize(800, 360)
  tap_until_refused(tab)
  expect tab.is_visible(no_room)
  wait(2s)
  expect tab.is_visible(no_room)
  words = tab.bounding_box(css(".hint"))
  expect words.y >= 0.0 and words.y + words.height <= 360.0
  expect not tab.bounding_boxes(css(".group")).any(group => group.overlaps(words))
  wait(1500ms)
  expect not tab.is_visible(css(".hint"))

  // Nor does it warn a mouse that's only hovering.
  tab.point_at(css("canvas"), 400.0, 65.0)
  wait(500ms)
  expect not tab.is_visible(css(".hint"))
  tab.resize(800, 600)
  expect tab.is_visible(no_room)
}

test "a refusal stays up when the mouse leaves the picture" {
  set_time_limit(3m)
  tab = open_with_log()
  stand_on_the_stack(tab)
  tab.hover("Sound")
  wait(2500ms)
  expect tab.is_visible(no_room) and ledger_of(tab).laid == 4993
}

test "a tooltip waits for a refusal, which it would cover" {
  set_time_limit(3m)
  tab = open_with_log()
  stand_on_the_stack(tab)
  tab.hover("Damper")
  wait(2500ms)
  expect tab.is_visible(no_room) and not tab.is_visible(role(:tooltip))
  wait(1s)
  expect tab.is_visible(role(:tooltip))
}

test "a refusal gives way to the hint for another tool" {
  set_time_limit(3m)
  tab = open_with_log()
  stand_on_the_stack(tab)
  tab.hover("Sound")
  wait(1s)
  expect tab.is_visible(no_room)
  tab.click("Poker")
  wait(500ms)
  expect tab.is_visible("Press and drag to shove the wood. Jab a charred log to break it.")
}

type Means = finger | mouse | space_bar
type Trouble = no_trouble | slow_frames | lost_gpu

fn stand_on_the_stack_by(tab: BrowserTab, means: Means) {
  match means {
    :finger => {
      touch(tab, 33.0, 16.0)
      slide(tab, 33.0, 8.0)
      tab.finger_up()
    }
    :mouse => stand_on_the_stack(tab)
    :space_bar => {
      point_to(tab, 33.0, 16.0)
      tab.focus(css("canvas"))
      tab.key_down("space")
      for _ in 0..4 { tab.press("up") }
      tab.key_up("space")
    }
  }
}

test "a refusal shows for three seconds by the clock, however the wood was let go" {
  set_time_limit(10m)
  trouble = each(Trouble.all)
  tab = open_with_log()
  match trouble {
    :no_trouble => {}

    // The fire's own time then runs at under a third of the clock's.
    :slow_frames => tab.set_frame_rate(4)
    :lost_gpu => tab.lose_gpu(missing_for: 1m)
  }

  wait(300ms)
  for means in Means.all {
    stand_on_the_stack_by(tab, means)

    // There's room for a log here, lying down.
    point_to(tab, 33.0, 8.0)
    for pause in [490ms, 500ms, 500ms, 500ms, 500ms, 500ms] {
      wait(pause)
      expect tab.is_visible(no_room)
    }

    wait(400ms)
    expect tab.is_visible(hint_for_wood) and ledger_of(tab).laid == 4993
  }
}

type Sequel = same_tool | right_click | refusal | laying | tool_and_back | sweep | new_fire

// For how many half seconds the words are still seen, if the sequel is 1.2 s after the refusal.
table halves_left_after(sequel: Sequel) -> Int {
  :same_tool or :right_click => 3
  :refusal                   => 6
  else                       => 0
}

test "a refusal is only cut short by laying wood, another tool or another fire" {
  set_time_limit(10m)
  tab = open_fireplace()
  wait(200ms)
  for sequel in Sequel.all {
    tab.click("New fire")
    tab.click("Log")
    click_at(tab, 33.0, 16.0)

    // Sweep chooses kindling, so with that in hand it doesn't change the tool.
    tab.click("Kindling")
    wait(1s)
    stand_on_the_stack(tab)
    wait(1200ms)
    expect tab.is_visible(no_room)
    match sequel {
      :same_tool => tab.press("5")
      :right_click => tab.right_click(css("canvas"))
      :refusal => stand_on_the_stack(tab)
      :laying => click_at(tab, 33.0, 8.0)
      :tool_and_back => {
        tab.press("1")
        tab.press("5")
      }
      :sweep => tab.click("Sweep")
      :new_fire => tab.click("New fire")
    }

    tab.hover("Sound")
    var halves_left = 0
    for _ in 0..7 {
      wait(490ms)
      if tab.is_visible(no_room) { halves_left += 1 }
    }

    expect (sequel, halves_left) == (sequel, halves_left_after(sequel))
  }
}
