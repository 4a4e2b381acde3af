// Taking back the wood that the hand has laid. Times are from opening the page.
import random
import ./firebox { point }
import ./hand { Tool }
import ./hearth { Hearth, newest_in, steps_a_second }
import ./lines { burned_down, cold, empty, no_kindling }
import ./piece { Piece, Section }
import ./shovel { bucket_rim }
import ./tally { Grams, Tally }
import ./tending {
  ash_in_bed, click_with, let_go_at, line_of, opened_for, pass, press_with, scoop, swept, watch,
}
import ./world { World }

// A piece has three seconds to fall and come to rest.
fn drop_and_settle(edit world: World, wood: Tool, x: F64 = 33.0, y: F64 = 20.0) {
  click_with(edit world, wood, x, y)
  pass(edit world, 3)
}

fn wood_and_laid(world: World) -> (Int, Int) {
  grams = Grams.of(world.hearth.fire)
  (grams.wood, grams.laid)
}

fn ids_in(world: World) -> List<Int> { world.hearth.fire.pieces.map(piece => piece.id) }

// Breaks add pieces to a lit fire, so there the one that was laid needn't be the newest.
fn piece_with(world: World, id: Int) -> Piece {
  world.hearth.fire.pieces.first_where(piece => piece.id == id) else panic("it's still there")
}

fn expect_nothing_to_take(edit world: World) {
  before = (ids_in(world), Tally.of(world.hearth.fire))
  expect world.hearth.next_to_take_back() is none
  world.take_back()
  expect (ids_in(world), Tally.of(world.hearth.fire)) == before
}

fn lift(edit world: World, piece: Piece) {
  press_with(edit world, :tongs, piece.pose.at.x, piece.pose.at.y)
  world.make(:move(point(piece.pose.at.x, 20.0)))
  pass(edit world, 1)
  expect world.hearth.hold is :tongs(grip) and grip.id == piece.id
}

test "a log, a stick and a round are taken back from last to first, and the grate is empty" {
  var world = swept()
  for wood in [Tool.log, :kindling, :round] { drop_and_settle(edit world, wood) }
  expect wood_and_laid(world) == (2074, 2074)
  for grams in [1783, 1635, 0] {
    pass(edit world, 1)
    world.take_back()
    expect wood_and_laid(world) == (grams, grams)
  }

  expect_nothing_to_take(edit world)
  pass(edit world, 5)
  expect line_of(world) == empty
}

test "the line and Laid follow as a stick and then a log are taken back" {
  var world = swept()
  for (wood, x) in [(Tool.log, 40.0), (Tool.kindling, 17.5)] {
    click_with(edit world, wood, x, 40.0)
    pass(edit world, 5)
  }

  for (line, grams) in [(cold, 1783), (no_kindling, 1635), (empty, 0)] {
    expect line_of(world) == line and wood_and_laid(world) == (grams, grams)
    world.take_back()
    pass(edit world, 5)
  }
}

test "the stack that the page or New fire lays is never taken, though a log on top of it is" {
  var world = World()
  expect_nothing_to_take(edit world)
  world.start_over(Hearth.laid())
  expect_nothing_to_take(edit world)
  drop_and_settle(edit world, :log, y: 12.0)
  expect wood_and_laid(world) == (6956, 6956)
  world.take_back()
  expect_nothing_to_take(edit world)
  expect wood_and_laid(world) == (4993, 4993) and world.hand.tool == :log
}

test "a stick is taken back after 15 seconds, but not a log after 35" {
  var world = swept()
  drop_and_settle(edit world, :log)
  pass(edit world, 17)
  drop_and_settle(edit world, :kindling)
  pass(edit world, 12)
  world.take_back()
  expect_nothing_to_take(edit world)
  expect wood_and_laid(world) == (1635, 1635)
}

test "a piece has 30 seconds, and not a step more" {
  var world = swept()
  pass(edit world, 2)
  drop_and_settle(edit world, :round)
  pass(edit world, 27)
  expect world.hearth.next_to_take_back() == 0
  world.advance(1)
  expect_nothing_to_take(edit world)
}

test "a stick is taken from under the log that was moved onto it, and the log drops to the bars" {
  var world = swept()
  drop_and_settle(edit world, :log, x: 38.0)
  on_the_bars = newest_in(world.hearth).pose.at.y
  drop_and_settle(edit world, :kindling, x: 17.5)
  lift(edit world, world.hearth.fire.pieces[0])
  for (x, y) in [(38.0, 20.0), (30.0, 20.0), (30.0, 38.0)] {
    world.make(:move(point(x, y)))
    pass(edit world, 1)
  }

  world.make(:release)
  pass(edit world, 2)
  expect world.hearth.fire.pieces[0].pose.at.y < on_the_bars - 0.5

  world.take_back()
  pass(edit world, 2)
  [log] = world.hearth.fire.pieces else panic("one piece is left")
  expect log.cut == :log and log.pose.at.y.is_near(on_the_bars, 0.2)
}

test "the tongs let go of a log that's taken back, and moving them then changes nothing" {
  var world = swept()
  drop_and_settle(edit world, :log)
  lift(edit world, newest_in(world.hearth))
  world.take_back()
  expect world.hearth.hold is :nothing and ids_in(world).is_empty()
  let_go_at(edit world, point(20.0, 40.0))
  pass(edit world, 1)
  expect ids_in(world).is_empty() and wood_and_laid(world) == (0, 0) and world.hand.tool == :tongs
}

test "the tongs keep hold of any other piece" {
  var world = swept()
  for x in [18.3, 47.7] { drop_and_settle(edit world, :round, x: x) }
  lift(edit world, world.hearth.fire.pieces[0])
  world.take_back()
  pass(edit world, 1)
  expect ids_in(world) == [1] and newest_in(world.hearth).pose.at.y < 22.0
}

test "nothing that was laid before a Sweep or a New fire is taken after it" {
  (is_new_fire, pieces, grams) = each((true, 10, 4993), (false, 0, 0))
  var world = swept()
  drop_and_settle(edit world, :log)
  world.start_over(if is_new_fire { Hearth.laid() } else { Hearth() })
  expect_nothing_to_take(edit world)
  expect ids_in(world).size == pieces and wood_and_laid(world) == (grams, grams)
}

test "a log that's taken from a blaze leaves behind the gas that it has given off" {
  set_time_limit(3m)
  var world = opened_for(60)
  (stack, log) = (world.hearth.fire.supplied, world.hearth.fire.next_id)
  drop_and_settle(edit world, :log, y: 12.0)
  when_new = world.hearth.fire.supplied - stack
  pass(edit world, 20)
  (before, left) =
    (Tally.of(world.hearth.fire), piece_with(world, log).sections.sum(Section.mass_with_cover))
  world.take_back()
  after = Tally.of(world.hearth.fire)
  expect left < when_new and world.hearth.fire.supplied == stack + when_new - left
  expect after.gas == before.gas and after.total() == world.hearth.fire.supplied
}

test "the ash that covers a piece falls into the bed when the piece is taken back" {
  set_time_limit(3m)
  var world = opened_for(60)
  log = world.hearth.fire.next_id
  drop_and_settle(edit world, :log, y: 12.0)
  scoop(edit world)
  let_go_at(edit world, point(33.0, 8.0))
  pass(edit world, 2)
  (cover, bed) = (piece_with(world, log).sections.sum(section => section.cover), ash_in_bed(world))
  world.take_back()
  expect cover > 0 and ash_in_bed(world) == bed + cover
  expect world.hearth.spills.sum(spill => spill.mass) == cover
}

test "a covered log that's taken off a burned-down fire leaves the ledger as it was before" {
  set_time_limit(5m)
  var world = opened_for(540)
  scoop(edit world)
  let_go_at(edit world, bucket_rim)
  drop_and_settle(edit world, :log)
  expect Grams.of(world.hearth.fire).laid == 6641

  scoop(edit world)
  let_go_at(edit world, point(33.0, 20.0))
  expect newest_in(world.hearth).sections.any(Section.is_covered)
  world.take_back()
  expect Grams.of(world.hearth.fire)
    == Grams { wood: 0, charcoal: 0, ash: 123, bucket: 30, gas: 4870, laid: 4993 }
  expect watch(edit world, 5).last() == burned_down
}

test "a stick that has broken is passed over, for the round that was laid before it" {
  set_time_limit(3m)
  var world = opened_for(240)
  round = world.hearth.fire.next_id
  drop_and_settle(edit world, :round, x: 55.0)
  stick = world.hearth.fire.next_id
  drop_and_settle(edit world, :kindling, y: 44.0)
  pass(edit world, 20)
  middle = piece_with(world, stick).pose.at
  click_with(edit world, :poker, middle.x, middle.y)
  pass(edit world, 1)
  expect piece_with(world, stick).sections.size < 8

  before = ids_in(world)
  world.take_back()
  expect before.has(stick) and before.has(round)
  expect ids_in(world) == before.filter(id => id != round)
  expect_nothing_to_take(edit world)
}

fn lit_piece(wood: Tool) -> World {
  var world = swept()
  drop_and_settle(edit world, wood)
  click_with(edit world, :matches, 33.0, 44.5)
  world
}

test "the grate is empty once its only piece is taken back, though that was scorched or alight" {
  var world = lit_piece(each(:log, :kindling))
  pass(edit world, each(5, 25))
  was = Text(line_of(world))
  world.take_back()
  expect watch(edit world, 5) == [was, empty] and Grams.of(world.hearth.fire).gas > 0

  drop_and_settle(edit world, :round, x: 47.7)
  expect line_of(world) == no_kindling
}

test "the ash of one stick has still burned down, after a log is laid on it and taken back" {
  set_time_limit(3m)
  var world = lit_piece(:kindling)
  pass(edit world, 200)
  expect line_of(world) == burned_down
  drop_and_settle(edit world, :log)
  world.take_back()
  expect watch(edit world, 5) == [no_kindling, burned_down]
}

// What a person would remember of a piece that they laid.
data Memory { id: Int, step: Int, sections: Int }

// The latest piece that was laid within 30 seconds and is still whole. It's worked out from those
// memories, and not from the marks on the wood.
fn latest_to_take(world: World, memories: [Memory]) -> Int? {
  pieces = world.hearth.fire.pieces
  memories.last_where(memory => {
    world.hearth.steps - memory.step <= 1800
      and pieces.any(piece => piece.id == memory.id and piece.sections.size == memory.sections)
  })?.id
}

test "however a fire is tended, it's the latest whole piece of the last 30 seconds that's taken" {
  set_time_limit(10m)
  var start = opened_for(each(20, 150)), taken = 0, refused = 0
  for seed in 0..4 {
    var world = copy start, rng = random.new(seed), memories = List<Memory>()
    for _ in 0..40 {
      before = ids_in(world)
      if rng.below(4) == 0 {
        expected = latest_to_take(world, memories)
        world.take_back()
        expect ids_in(world) == before.filter(id => id != expected)
        expect Tally.of(world.hearth.fire).total() == world.hearth.fire.supplied
        if expected is none { refused += 1 } else { taken += 1 }
      } else {
        tool = if rng.below(3) == 0 { Tool.kindling } else { Tool.all[rng.below(8)] }
        click_with(edit world, tool, 10.0 + rng.float() * 46.0, 20.0 + rng.float() * 25.0)
        for piece in world.hearth.fire.pieces[before.size..] {
          memories.push(Memory {
            id: piece.id,
            step: world.hearth.steps,
            sections: piece.sections.size,
          })
        }
      }

      // Several pieces can be laid at one step, as they are while the GPU is away.
      world.advance([0, 0, 1, 60, 10 * steps_a_second][rng.below(5)])
    }
  }

  expect taken > 10 and refused > 0
}
