// What the line under the title says as wood is lit with a match.
import random
import ./fire { with_bed }
import ./hand { Tool }
import ./hearth { Hearth, after_match, flames_in, stacked_over, steps_a_second }
import ./lines { burned_down, choked, cold, dying, gentle, glowing, no_kindling }
import ./mood { Mood }
import ./tending {
  ash_in_bed, click_with, gram, line_of, opened_for, press_with, started_with, watch,
}
import ./world { World }

const under_bars = 46.5
const left_of_kindling = 23.5

// The wood in this hearth has had five seconds to settle.
fn settled(take hearth: Hearth) -> World {
  var world = started_with(hearth)
  _ = watch(edit world, 5)
  world
}

// The same, for one piece on the middle of a swept grate.
fn settled_piece(wood: Tool) -> World {
  var world = settled(Hearth())
  click_with(edit world, wood, 33.0, 44.0)
  _ = watch(edit world, 5)
  world
}

test "a new fire that's lit from under the bars goes straight from cold to burning gently" {
  var world = settled(Hearth.laid())
  press_with(edit world, :matches, left_of_kindling, under_bars)
  expect watch(edit world, 7) == [cold, gentle]
}

test "a new fire isn't called dying, wherever around its kindling a match is held or dropped" {
  set_time_limit(5m)
  start = settled(Hearth.laid())
  (y, is_held) = (each(41.0, 44.5, under_bars), each(true, false))
  for place in 0..12 {
    var world = copy start
    press_with(edit world, :matches, firebox.mix(18.3, 47.7, F64(place) / 11.0), y)
    if not is_held { world.make(:release) }
    expect not watch(edit world, 12).has(dying)
  }
}

test "a stick goes straight from cold to burning gently, and is dying once its flames have gone" {
  set_time_limit(2m)
  var world = settled_piece(:kindling)
  press_with(edit world, :matches, 33.0, under_bars)
  expect watch(edit world, 6) == [cold, gentle]
  expect watch(edit world, 41) == [gentle]
  expect watch(edit world, 5) == [gentle, dying]
}

test "a log that doesn't catch stays cold" {
  set_time_limit(2m)
  var world = settled_piece(:log)
  press_with(edit world, :matches, 16.0, under_bars)
  expect watch(edit world, 8) == [no_kindling] and world.hearth.lit_match is none
  expect watch(edit world, 60) == [no_kindling] and flames_in(world.hearth) == 0.0
}

test "a fire that's lit over a deep bed goes straight from cold to choked" {
  var world = settled(stacked_over(with_bed(4)))
  expect ash_in_bed(world) >= 250 * gram
  press_with(edit world, :matches, each(21.0, left_of_kindling), under_bars)
  expect watch(edit world, 12) == [cold, choked]
}

test "a lit match doesn't keep up the promise, or put off saying that real embers are dying" {
  set_time_limit(5m)
  var world = opened_for(375)
  expect line_of(world) == glowing
  for step in 0..30 * steps_a_second {
    if step % (5 * steps_a_second) == 0 { press_with(edit world, :matches, 8.0, 10.0) }
    world.advance(1)
    expect world.hearth.lit_match is not none
    expect line_of(world)
      == (if mood.could_light_wood(world.hearth.fire) { glowing } else { dying })
  }

  expect line_of(world) == dying
}

test "each match starts the wait again, and wood that's still hot after it is called dying" {
  set_time_limit(2m)
  var world = settled_piece(:log)
  for _ in 0..3 {
    press_with(edit world, :matches, 15.0, under_bars)
    expect watch(edit world, 7) == [no_kindling]
  }

  while world.hearth.lit_match is not none { world.advance(1) }
  expect watch(edit world, 5) == [no_kindling]
  world.advance(1)
  expect line_of(world) == dying
}

test "while the line waits on a match, it follows the kindling that's laid or taken back" {
  set_time_limit(2m)
  var world = settled_piece(:log)
  for _ in 0..3 {
    press_with(edit world, :matches, 15.0, under_bars)
    _ = watch(edit world, 7)
  }

  press_with(edit world, :matches, 15.0, under_bars)
  click_with(edit world, :kindling, 45.0, 30.0)
  expect watch(edit world, 2) == [no_kindling, cold]
  world.take_back()
  expect watch(edit world, 1) == [cold]
  expect watch(edit world, 2) == [cold, no_kindling]
  expect Mood.of(world.hearth.fire) == :dying
}

test "flames get their line no later than they would with no wait for the match" {
  set_time_limit(2m)
  start = settled(Hearth.laid())
  for x in 21..=40 {
    var world = copy start, unaware = copy start.caption
    press_with(edit world, :matches, F64(x), under_bars)
    for _ in 0..8 * steps_a_second {
      world.advance(1)
      if line_of(world) != cold { break }
      unaware.follow(after_match(world.hearth, none), 1)
      expect unaware.line is some(:cold | :dying)
    }

    expect line_of(world) == gentle
  }
}

test "kindling that only flickers under a dropped match stays cold" {
  var world = settled(Hearth.laid()), most_flames = 0.0
  click_with(edit world, :matches, 28.5, under_bars)
  for _ in 0..15 * steps_a_second {
    world.advance(1)
    most_flames = max(most_flames, flames_in(world.hearth))
    expect line_of(world) == cold
  }

  expect most_flames > 15.0
}

test "however matches are put to any wood, cold doesn't turn to dying within five seconds of one" {
  set_time_limit(5m)
  starts = [
    settled(Hearth.laid()), settled_piece(:kindling), settled_piece(:log), settled_piece(:round),
  ]
  for seed in 0..24 {
    var world = copy starts[seed % 4], rng = random.new(seed), last_seen_alight = 0
    for _ in 0..3 {
      pieces = world.hearth.fire.pieces
      piece = pieces[rng.below(pieces.size)]
      near = piece.middle_of(rng.below(piece.sections.size))
      press_with(
        edit world,
        :matches,
        near.x + rng.float() * 6.0 - 3.0,
        near.y + rng.float() * 8.0 - 2.0,
      )
      for _ in 0..rng.below(400) {
        if rng.below(200) == 0 {
          world.make(if rng.below(2) == 0 { :release } else { :leave })
        }

        if world.hearth.lit_match is not none { last_seen_alight = world.hearth.steps }
        was_cold = line_of(world) == cold or line_of(world) == no_kindling
        world.advance(rng.below(5))
        if was_cold and world.hearth.steps - last_seen_alight <= 5 * steps_a_second {
          expect line_of(world) != dying
        }
      }
    }
  }
}

// One stick has been lit on a swept grate, and left.
fn burned_down_stick() -> World {
  var world = settled_piece(:kindling)
  click_with(edit world, :matches, 33.0, 44.5)
  _ = watch(edit world, 200)
  world
}

test "a stick that's laid on a match in a burned-down grate isn't called dying as it catches" {
  set_time_limit(5m)
  var world = if each(true, false) { opened_for(540) } else { burned_down_stick() }
  click_with(edit world, :matches, 33.0, 44.0)
  expect watch(edit world, 1) == [burned_down]
  click_with(edit world, :kindling, 33.0, 44.0)
  expect watch(edit world, 6) == [burned_down, cold, gentle]
  expect watch(edit world, 6) == [gentle]
}
