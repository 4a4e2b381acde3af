// The first fire in README.md, tended by someone whose aim and timing are only rough.
import random
import ./hand { Tool }
import ./lines { blazing, burned_down, cold, dying, empty, gentle, glowing, smothered }
import ./shovel { bucket_rim }
import ./tally { Grams }
import ./tending { click_with, let_go_at, line_of, pass, press_with, scoop, swept, watch }
import ./world { World }

// Somewhere within `slack` cells of where it's meant to be.
fn about(place: F64, slack: F64, edit rng: random.Rng) -> F64 {
  place + (rng.float() * 2.0 - 1.0) * slack
}

fn build(edit world: World, edit rng: random.Rng) {
  for x in [18.3, 47.7] {
    click_with(edit world, :round, about(x, 2.0, edit rng), about(37.0, 4.0, edit rng))
    pass(edit world, 1)
  }

  for (wood, pieces, y) in [(Tool.kindling, 4, 37.0), (Tool.log, 2, 29.0)] {
    for _ in 0..pieces {
      click_with(edit world, wood, about(33.0, 3.0, edit rng), about(y, 4.0, edit rng))
      pass(edit world, 1 + rng.below(2))
    }
  }
}

test "the first fire goes as README.md says" {
  set_time_limit(5m)
  var world = swept(), rng = random.new(each(0..3))
  pass(edit world, 1)
  expect line_of(world) == empty

  build(edit world, edit rng)
  expect line_of(world) == cold and Grams.of(world.hearth.fire).laid == 4539

  press_with(edit world, :matches, about(33.0, 3.0, edit rng), about(45.0, 1.0, edit rng))
  expect watch(edit world, 5) == [cold, gentle]
  world.make(:release)
  expect watch(edit world, 30).has(blazing)

  pass(edit world, 15 + rng.below(30))
  world.set_damper(0.0)
  expect watch(edit world, 30).last() == smothered

  world.set_damper(1.0)
  press_with(edit world, :bellows, about(33.0, 5.0, edit rng), about(46.0, 2.0, edit rng))
  expect watch(edit world, 6).last() == blazing
  world.make(:release)

  expect watch(edit world, 540) == [blazing, gentle, glowing, dying, burned_down]
  scoop(edit world)
  let_go_at(edit world, bucket_rim)
  expect Grams.of(world.hearth.fire)
    == Grams { wood: 0, charcoal: 0, ash: 112, bucket: 30, gas: 4427, laid: 4539 }
}
