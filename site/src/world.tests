// What the line under the title says as a fire is tended. Times are from opening the page.
import random
import ./firebox { point }
import ./lines { blazing, burned_down, cold, dying, gentle, glowing, smothered }
import ./tending {
  click_with, line_of, mean_flames, press_with, started_with, swept, take_up, watch,
}

test "embers are promised to light new wood at 6:00, and are dying at 7:00 and 8:00" {
  set_time_limit(10m)
  var world = World()
  world.advance(0)
  expect watch(edit world, 360) == [gentle, blazing, gentle, glowing]

  var fed = copy world
  for x in [22.0, 33.0, 44.0] { click_with(edit fed, :kindling, x, 45.0) }

  _ = watch(edit fed, 6)
  expect line_of(fed) == gentle

  for expected in [dying, dying, burned_down] {
    _ = watch(edit world, 60)
    expect line_of(world) == expected
  }
}

// A line, and the second at which it should go up.
data Turn { line: Str, at: Int }

// Watches from one second to another, and expects just these turns, each to within two seconds.
fn expect_turns(edit world: World, from: Int, to: Int, turns: [Turn]) {
  var seen = 0
  for second in from..to {
    for line in watch(edit world, 1)[1..] {
      turn = turns.get(seen) else panic("one turn too many")
      expect line == turn.line and turn.at - 2 <= second < turn.at + 2
      seen += 1
    }
  }

  expect seen == turns.size
}

test "the opening fire's line turns at its usual times, left alone or damped as its embers glow" {
  set_time_limit(10m)
  var alone = World()
  alone.advance(0)
  expect line_of(alone) == gentle
  expect_turns(edit alone, 0, 330, [
    Turn { line: blazing, at: 14 },
    Turn { line: gentle, at: 196 },
    Turn { line: glowing, at: 281 },
  ])

  var part_shut = copy alone
  part_shut.set_damper(0.3)
  expect_turns(edit part_shut, 330, 480, [
    Turn { line: dying, at: 465 },
    Turn { line: smothered, at: 468 },
  ])

  expect_turns(edit alone, 330, 350, [])
  var shut = copy alone
  shut.set_damper(0.0)
  expect_turns(edit shut, 350, 460, [
    Turn { line: dying, at: 414 },
    Turn { line: smothered, at: 449 },
  ])

  expect_turns(edit alone, 350, 540, [
    Turn { line: dying, at: 388 },
    Turn { line: burned_down, at: 500 },
  ])
}

// The damper has just been slid to a percentage, this many seconds after the page opened.
fn damped(percent: Int, at: Int) -> World {
  var world = World()
  _ = watch(edit world, at)
  world.set_damper(F64(percent) / 100.0)
  world
}

test "a fire that's damped down at 1:00 burns gently, and is never called smothered" {
  set_time_limit(5m)
  var world = damped(each(50, 60, 70), at: 60)
  expect watch(edit world, 30) == [blazing, gentle]
  expect watch(edit world, 150) == [gentle]
}

test "a fire whose damper is shut or nearly shut at 1:00 is smothered from 1:20 on" {
  set_time_limit(5m)
  var world = damped(each(0, 20), at: 60)
  _ = watch(edit world, 20)
  expect watch(edit world, 160) == [smothered]
}

test "the line settles over flames that are close to flickers" {
  set_time_limit(5m)
  var world = damped(each(25, 30, 35, 40, 45), at: 60)
  _ = watch(edit world, 20)
  lines = watch(edit world, 160)
  expect lines.size <= 3 and lines.all(line => line == gentle or line == smothered)
}

test "a fire that's burning gently in stale air is smothered once the damper is shut" {
  set_time_limit(5m)
  var world = damped(60, at: 60)
  _ = watch(edit world, 60)
  expect line_of(world) == gentle
  world.set_damper(0.0)
  expect watch(edit world, 20) == [gentle, smothered]
}

test "embers that are damped to 35% at 3:20 stay glowing once they've stopped being smothered" {
  set_time_limit(10m)
  var world = damped(35, at: 200)
  expect not watch(edit world, 80).has(smothered)
  expect watch(edit world, 6).last() == smothered
  expect watch(edit world, 312) == [smothered]
  expect watch(edit world, 6) == [smothered, glowing]
  expect watch(edit world, 356) == [glowing]
}

test "embers that are damped to 35% at 4:20 glow from 4:40 to 11:00" {
  set_time_limit(10m)
  var world = damped(35, at: 260)
  expect watch(edit world, 23) == [gentle, glowing]
  expect watch(edit world, 377) == [glowing]
}

test "glowing embers are smothered by a shut damper, and glow again when it's opened" {
  set_time_limit(5m)
  var world = damped(0, at: 280)
  expect watch(edit world, 50) == [gentle, glowing, smothered]
  expect watch(edit world, 150) == [smothered]
  world.set_damper(1.0)
  expect watch(edit world, 5) == [smothered, glowing]
}

test "wherever the damper is left, the line comes to suit the flames, and doesn't swing" {
  set_time_limit(10m)
  seed = each(0..6)
  var world = World(), rng = random.new(seed)
  _ = watch(edit world, 10 + seed * 25)
  for _ in 0..4 {
    // Above 70%, the air is seldom stale.
    world.set_damper(F64(rng.below(15)) * 0.05)
    var lines = List<Text>(), means = List<F64>()
    for second in 0..45 {
      means.push(mean_flames(edit world))

      // On the screen, 40 is a small steady flame, and 5 is none at all.
      lately = means[max(second - 3, 0)..]
      if lately.size == 4 and lately.all(mean => mean > 40.0) { expect line_of(world) != smothered }
      if lately.size == 4 and lately.all(mean => mean < 5.0) { expect line_of(world) != gentle }

      // The fire takes a while to answer the damper.
      if second >= 15 and lines.last() != line_of(world) { lines.push(line_of(world)) }
    }

    if lines.has(smothered) { expect lines.size <= 2 }
  }
}

// The damper is shut at a time, and then it's left for 25 seconds.
fn smothered_at(seconds: Int) -> World {
  var world = damped(0, at: seconds)
  _ = watch(edit world, 25)
  world
}

test "wherever steady pumping raises flames, the line settles on them until it stops" {
  set_time_limit(10m)

  // An old fire uses less air, so its flames last for over half a minute on what was pumped in.
  (shut_at, seconds_to_smother) = each((10, 8), (60, 8), (200, 40))
  start = smothered_at(shut_at)

  // The last of these is far from the wood, and never raises a blaze.
  for (x, y) in [(22.0, 44.0), (46.0, 38.0), (10.0, 45.0)] {
    for is_held in [true, false] {
      var world = copy start, lines = List<Text>()
      take_up(edit world, :bellows, x, y)
      for second in 0..14 {
        if is_held or second % 2 == 0 { world.make(:press) }
        if not is_held { world.make(:release) }
        seen = watch(edit world, 1)
        if second >= 6 { lines.extend(seen) }
      }

      expect lines[0] == gentle or lines[0] == blazing
      expect lines.all(line => line == lines[0])
      world.make(:release)
      expect watch(edit world, seconds_to_smother).count(line => line == smothered) == 1
      expect line_of(world) == smothered
    }
  }
}

// Expects a promise that's made in the next six seconds to stay for three, and says if one was.
fn keeps_any_promise(edit world: World) -> Bool {
  for _ in 0..6 * steps_a_second {
    world.advance(1)
    if line_of(world) != glowing { continue }
    expect watch(edit world, 3) == [glowing]
    return true
  }

  false
}

test "a promise isn't made over embers that are about to burn down to the limit" {
  set_time_limit(10m)
  var embers = World(), promises = 0
  _ = watch(edit embers, 370)
  for _ in 0..12 {
    _ = watch(edit embers, 2)
    var world = copy embers
    world.start_over(embers.hearth)
    press_with(edit world, :bellows, 50.0, 52.0)
    if keeps_any_promise(edit world) { promises += 1 }
  }

  expect 0 < promises < 12
}

test "a promise isn't made over smothered embers that are about to go cold" {
  set_time_limit(10m)
  var embers = smothered_at(60), promises = 0
  _ = watch(edit embers, 215)
  for _ in 0..16 {
    _ = watch(edit embers, 2)
    var world = copy embers
    world.set_damper(1.0)
    if keeps_any_promise(edit world) { promises += 1 }
  }

  expect 0 < promises < 16
}

// Sweeps the grate, lays a stick at each of these places along it, and lights the heap.
fn lit_heap(places: [F64]) -> World {
  var world = swept()
  for x in places {
    click_with(edit world, :kindling, x, 44.0)
    world.advance(steps_a_second / 2)
  }

  click_with(edit world, :matches, 33.0, 44.5)
  world
}

test "a promise that follows the last flames of a heap of kindling stays up to be read" {
  set_time_limit(5m)
  var world = lit_heap(List.filled(18, 33.0))
  _ = watch(edit world, 38)
  click_with(edit world, :kindling, 33.0, 44.0)

  var steps_promised = 0
  for _ in 0..45 * steps_a_second {
    world.advance(1)
    if line_of(world) == glowing { steps_promised += 1 }
  }

  expect line_of(world) == dying
  expect steps_promised == 0 or steps_promised > 3 * steps_a_second
}

// Lets a fire burn down to the last tick at which a promise could go up.
fn at_last_promise(take world: World) -> World {
  while not mood.has_embers_to_spare(world.hearth.fire) { world.advance(steps_a_second) }
  for steps in [steps_a_second, 2] {
    loop {
      var later = copy world
      later.advance(steps)
      if not mood.has_embers_to_spare(later.hearth.fire) { break }
      world = later
    }
  }

  world
}

test "embers of any fineness keep the last promise that's made over them, however they're tended" {
  set_time_limit(10m)
  sticks = each(5, 9, 14, 22, 36)
  var rng = random.new(sticks)
  start = at_last_promise(lit_heap(List.filled_by(sticks, _ => 25.0 + rng.float() * 16.0)))
  for tool in hand.Tool.all {
    for _ in 0..4 {
      var world = copy start
      pieces = start.hearth.fire.pieces
      (from, to) = (pieces[rng.below(pieces.size)].pose.at, pieces[rng.below(pieces.size)].pose.at)
      press_with(edit world, tool, from.x, from.y)
      world.make(:move(to))
      world.advance(2 * steps_a_second)
      world.make(:release)
      world.advance(steps_a_second + 1)
      expect mood.could_light_wood(world.hearth.fire)
    }
  }
}

test "a fire that's catching isn't said to be dying" {
  var world = started_with(Hearth.laid())
  _ = watch(edit world, 4)
  click_with(edit world, :matches, corner.x, corner.y)
  expect watch(edit world, 7) == [cold, gentle]
}

test "a new fire stays cold behind a shut damper, and once it's lit burns until it's smothered" {
  set_time_limit(3m)
  var world = started_with(Hearth.laid())
  world.set_damper(0.0)
  world.advance(0)
  expect watch(edit world, 30) == [cold]
  click_with(edit world, :matches, corner.x, corner.y)
  expect watch(edit world, 3) == [cold, gentle]
  expect watch(edit world, 32) == [gentle]
  expect watch(edit world, 15) == [gentle, smothered]
}

test "a fire that's been smothered until it's cold needs air before it needs a match" {
  set_time_limit(5m)
  var world = smothered_at(4)
  _ = watch(edit world, 120)
  click_with(edit world, :matches, 33.0, 44.0)
  world.advance(2)
  expect world.hearth.lit_match is none
  expect line_of(world) == smothered

  world.set_damper(1.0)
  expect watch(edit world, 30) == [smothered, cold]
  click_with(edit world, :matches, 33.0, 44.0)
  expect watch(edit world, 10).has(gentle)
}

test "the bellows are under a pointer that hasn't moved since a Sweep" {
  var world = World()
  take_up(edit world, :kindling, 20.0, 40.0)
  world.start_over(Hearth())
  world.make(:choose(:bellows))
  expect world.hearth.bellows.at == point(20.0, 40.0)
}
