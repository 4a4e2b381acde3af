// Filling the bucket on the page. This is the slowest test, so it has a file to itself, where no
// other test has to queue behind it.
import test_tabs { BrowserTab, css, wait }
import ./layout { expect_clear_layout }
import ./tabs {
  Figures, Window, bucket_x, ledger_of, open_fireplace, press_times, resized, slide, touch,
}

with test_tabs

// Takes the shovel to the bucket and this many key presses back, and drags it there along the bed.
fn shovel_by_keys(tab: BrowserTab, presses: Int) {
  tab.press_in(css("canvas"), "8")
  press_times(tab, "down", 16)
  press_times(tab, "right", 16)
  press_times(tab, "left", presses)
  tab.key_down("space")
  press_times(tab, "right", presses)
  tab.key_up("space")
  wait(400ms)
}

fn shovel_by_finger(tab: BrowserTab, window: Window, from_x: F64) {
  touch(tab, from_x, 52.0, window: window)
  slide(tab, bucket_x, 52.0, window: window)
  tab.finger_up()
  wait(400ms)
}

// Where the keys and a finger each begin to dig in a window, and what the bucket has after each.
data Digs { window: (Int, Int), presses: Int, after_keys: Int, finger_x: F64, after_finger: Int }

// One fire's ash is four loads. The first window has two full ones, and the others share the rest.
const digs_by_window: List<Digs> = [
  Digs { window: (1100, 700), presses: 15, after_keys: 30, finger_x: 8.0, after_finger: 60 },
  Digs { window: (390, 800), presses: 7, after_keys: 74, finger_x: 43.5, after_finger: 92 },
  Digs { window: (800, 360), presses: 17, after_keys: 112, finger_x: 2.0, after_finger: 123 },
]

test "the keys and a finger each put ash in the bucket, in a large, a tall and a short window" {
  set_time_limit(40m)
  tab = open_fireplace()
  for digs in digs_by_window {
    tab.resize(digs.window.0, digs.window.1)
    wait(3m)
  }

  at_nine = Figures { ash: 123, gas: 4870, laid: 4993 }
  expect ledger_of(tab) == at_nine
  for digs in digs_by_window {
    window = resized(tab, digs.window.0, digs.window.1)
    wait(200ms)
    shovel_by_keys(tab, digs.presses)
    expect ledger_of(tab) == Figures { ..at_nine, bucket: digs.after_keys }
    shovel_by_finger(tab, window, digs.finger_x)
    expect ledger_of(tab) == Figures { ..at_nine, bucket: digs.after_finger }
    expect_clear_layout(tab, window)
  }
}
