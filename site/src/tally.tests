// How the ledger's figures move as a fire is tended. Times are from opening the page.
import ./hearth { steps_a_second }
import ./shovel { bucket_rim }
import ./tending { click_with, let_go_at, scoop }
import ./world { World }

// Expects figures that add up, with no less Ash and no more Wood than at the last reading.
fn read_again(world: World, edit last: Grams) {
  now = Grams.of(world.hearth.fire)
  expect now.ash >= last.ash
  expect now.wood <= last.wood
  expect now.wood + now.charcoal + now.ash + now.gas == now.laid and now.laid == last.laid
  last = now
}

// The masses change at every second step.
fn read_each_tick(edit world: World, edit last: Grams, seconds: Int) {
  for _ in 0..seconds * steps_a_second / 2 {
    world.advance(2)
    read_again(world, edit last)
  }
}

test "Ash never goes down nor Wood up, as a fire burns out, is fed or is shoveled" {
  set_time_limit(10m)
  var alone = World(), grams = Grams.of(alone.hearth.fire)
  read_each_tick(edit alone, edit grams, 300)
  var fed = copy alone
  at_five = copy grams

  read_each_tick(edit alone, edit grams, 240)
  expect grams == Grams { wood: 0, charcoal: 0, ash: 123, bucket: 0, gas: 4870, laid: 4993 }
  expect (Tally.of(alone.hearth.fire).ash - 123_700_000).abs() < 50_000

  click_with(edit fed, :log, 33.0, 30.0)
  grams = Grams.of(fed.hearth.fire)
  expect grams.ash == at_five.ash and grams.laid > at_five.laid + 1000
  read_each_tick(edit fed, edit grams, 30)

  scoop(edit fed)
  read_each_tick(edit fed, edit grams, 2)
  let_go_at(edit fed, bucket_rim)
  read_each_tick(edit fed, edit grams, 2)
  expect grams.bucket == 30
}
