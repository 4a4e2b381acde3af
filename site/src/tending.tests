// Helpers for any test that tends a fire without the page.
import ./firebox { Point, point }
import ./hand { Tool }
import ./hearth { Hearth, flames_in, steps_a_second }
import ./world { World }

pub const gram = 1_000_000

// ## Fires to start from

// The fire that the page opens on, left alone for this long.
pub fn opened_for(seconds: Int) -> World {
  var world = World()
  pass(edit world, seconds)
  world
}

// The fire has just been replaced with this one, as it is by Sweep or New fire.
pub fn started_with(take hearth: Hearth) -> World {
  var world = World()
  world.start_over(hearth)
  world
}

pub fn swept() -> World { started_with(Hearth()) }

// ## Letting time pass

// At 15 frames a second.
pub fn pass(edit world: World, seconds: Int) {
  for _ in 0..seconds * 15 { world.advance(steps_a_second / 15) }
}

// At a frame for every step. Returns each line that's seen, from the one that's up already.
pub fn watch(edit world: World, seconds: Int) -> List<Text> {
  var lines: List<Text> = [line_of(world)]
  for _ in 0..seconds * steps_a_second {
    world.advance(1)
    if lines.last() != line_of(world) { lines.push(line_of(world)) }
  }

  lines
}

// Flames come and go, so this lets a second pass, and returns how much flame there was in it.
pub fn mean_flames(edit world: World) -> F64 {
  var sum = 0.0
  for _ in 0..steps_a_second {
    world.advance(1)
    sum += flames_in(world.hearth)
  }

  sum / F64(steps_a_second)
}

// ## Using the tools

pub fn take_up(edit world: World, tool: Tool, x: F64, y: F64) {
  world.make(:choose(tool))
  world.make(:move(point(x, y)))
}

// The tool stays pressed until the test lets go.
pub fn press_with(edit world: World, tool: Tool, x: F64, y: F64) {
  take_up(edit world, tool, x, y)
  world.make(:press)
}

pub fn click_with(edit world: World, tool: Tool, x: F64, y: F64) {
  press_with(edit world, tool, x, y)
  world.make(:release)
}

pub fn let_go_at(edit world: World, at: Point) {
  world.make(:move(at))
  world.make(:release)
}

// Presses the shovel, and drags it along the whole bed in a second.
pub fn scoop(edit world: World) {
  press_with(edit world, :shovel, 2.0, 51.5)
  for x in 2..=62 by 4 {
    world.make(:move(point(F64(x), 51.5)))
    world.advance(4)
  }
}

// ## Looking

pub fn line_of(world: World) -> Str { world.caption.line?.words else "" }

pub fn ash_in_bed(world: World) -> Int { world.hearth.fire.bed.heaps.sum() }
