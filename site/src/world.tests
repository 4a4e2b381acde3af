// What the line under the title says as a fire is tended. Times are from opening the page.
import ./firebox { point }

const promise = "The embers are glowing. They'd light new wood."
const warning = "The last embers are dying. New wood may need a match."

fn line_of(world: World) -> Str { world.caption.line?.words else "" }

fn watch(edit world: World, seconds: Int) {
  for _ in 0..seconds * steps_a_second { world.advance(1) }
}

fn take_up(edit world: World, tool: hand.Tool, x: F64, y: F64) {
  world.make(:choose(tool))
  world.make(:move(point(x, y)))
}

fn click(edit world: World) {
  world.make(:press)
  world.make(:release)
}

test "embers are promised to light new wood at 6:00, and are dying at 7:00 and 8:00" {
  set_time_limit(10m)
  var world = World()
  watch(edit world, 360)
  expect line_of(world) == promise

  var fed = copy world
  for x in [22.0, 33.0, 44.0] {
    take_up(edit fed, :kindling, x, 45.0)
    click(edit fed)
  }

  watch(edit fed, 6)
  expect line_of(fed) == "It's burning gently."

  for expected in [warning, warning, "It has burned down to ash."] {
    watch(edit world, 60)
    expect line_of(world) == expected
  }
}
