// The ledger's figures, as the page shows them.
import test_tabs { css, wait }
import ./tabs { Figures, bucket_x, bucket_y, ledger_of, open_fireplace, point_to }

with test_tabs

test "the ledger names each form of the wood, and adds up" {
  set_time_limit(3m)
  tab = open_fireplace()
  wait(20s)
  expect tab.texts(css("dt")) == ["Wood", "Charcoal", "Ash", "Gas", "Laid"]
  Figures { wood, charcoal, ash, gas, laid, .. } = ledger_of(tab)
  expect wood > gas > charcoal > ash > 0
  expect wood + charcoal + ash + gas == laid
  for (name, grams) in [("wood", wood), ("charcoal", charcoal), ("ash", ash), ("gas", gas)] {
    expect tab.texts(css("dl .{name} dd")) == ["{grams.with_commas()} g"]
    expect tab.attribute(css(".shares .{name}"), "style") == "flex-grow: {grams};"
  }
}

test "the ledger's Ash doesn't flicker as the page opens" {
  set_time_limit(3m)
  tab = open_fireplace()
  var ash = List<Int>()
  for _ in 0..80 {
    wait(250ms)
    ash.push(ledger_of(tab).ash)
  }

  expect ash == ash.sorted() and ash.first() == 0 and ash.last() == 1
}

test "the ledger has a line for the bucket once that has a gram, until the fire is replaced" {
  set_time_limit(10m)
  tab = open_fireplace()
  wait(60s)
  tab.press("8")
  expect tab.is_visible("Drag through the ash. Let go over the bucket, or the embers.")
  expect tab.texts(css("dt")) == ["Wood", "Charcoal", "Ash", "Gas", "Laid"]

  // These all come within a frame, and the straight way to the bucket has no ash on it.
  point_to(tab, 10.0, 30.0)
  tab.pointer_down()
  for (x, y) in [(10.0, 52.0), (55.0, 52.0), (bucket_x, bucket_y)] { point_to(tab, x, y) }
  tab.pointer_up()
  wait(400ms)
  expect tab.texts(css("dt")) == ["Wood", "Charcoal", "Ash", "In the bucket", "Gas", "Laid"]
  Figures { wood, charcoal, ash, bucket, gas, laid } = ledger_of(tab)
  expect bucket == 6 and ash > 6 and wood + charcoal + ash + gas == laid

  // There's a little on the shovel by now too.
  point_to(tab, 10.0, 52.0)
  tab.pointer_down()
  point_to(tab, 55.0, 52.0)
  tab.focus(each("Sweep", "New fire"))
  tab.press("enter")
  tab.pointer_up()
  wait(400ms)
  expect tab.texts(css("dt")) == ["Wood", "Charcoal", "Ash", "Gas", "Laid"]
  expect ledger_of(tab).ash == 0
}
