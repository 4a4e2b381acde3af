// Tending a fire with the shovel. Times are from opening the page.
import random
import ./body { Pose }
import ./fire { in_air_of, with_bed, with_load }
import ./hand { Gesture, Hand, Tool }
import ./hearth { Hearth, corner, flames_in, over, run_for, stacked_over, steps_a_second }
import ./lines { banked, blazing, burned_down, choked, gentle, glowing, smothered }
import ./mood { Mood }
import ./piece { Piece }
import ./tally { Grams, Tally }
import ./tending {
  ash_in_bed, click_with, gram, let_go_at, line_of, opened_for, pass, press_with, scoop,
  started_with, watch,
}
import ./world { World }

// These figures are from before there was a shovel.
test "a fire that's never shoveled burns as it did, to the microgram, up to 150 g of ash" {
  set_time_limit(5m)
  var alone = opened_for(200), fed = copy alone
  pass(edit alone, 250)
  expect Tally.of(alone.hearth.fire) == Tally { charcoal: 6808568, ash: 122878973, gas: 4864101273 }

  for seconds in [100, 100, 50] {
    click_with(edit fed, :log, 33.0, 30.0)
    pass(edit fed, seconds)
  }

  expect ash_in_bed(fed) == 148380791
  expect Tally.of(fed.hearth.fire)
    == Tally { wood: 1099414331, charcoal: 507896477, ash: 155959063, gas: 8357121981 }
}

test "the ash of a whole fire can be tipped back or put in the bucket, and the ledger stands" {
  set_time_limit(5m)
  var world = opened_for(540)
  before = Grams { wood: 0, charcoal: 0, ash: 123, bucket: 0, gas: 4870, laid: 4993 }
  bed = ash_in_bed(world)
  expect Grams.of(world.hearth.fire) == before

  scoop(edit world)
  world.make(:move(point(33.0, 27.0)))
  expect world.hearth.fire.load == 30 * gram and Grams.of(world.hearth.fire) == before
  world.make(:choose(:poker))
  expect ash_in_bed(world) == bed and Grams.of(world.hearth.fire) == before

  was = copy world.hearth
  click_with(edit world, :shovel, 33.0, 27.0)
  expect world.hearth.fire == was.fire

  for bucket in [30, 60, 90, 120, 123] {
    scoop(edit world)
    let_go_at(edit world, bucket_rim)
    expect Grams.of(world.hearth.fire) == Grams { ..before, bucket }
  }

  expect ash_in_bed(world) == 0

  // Ash in the bucket still counts, so the grate isn't called empty.
  expect watch(edit world, 10) == [burned_down]
  expect Grams.of(world.hearth.fire) == Grams { ..before, bucket: 123 }
}

// No time passes between these gestures.
fn make_at_once(edit hearth: Hearth, gestures: [Gesture]) {
  var hand = Hand()
  for gesture in gestures { hand.make(gesture, edit hearth) }
}

const fill: List<Gesture> = [
  :choose(:shovel), :move(point(10.0, 51.0)), :press, :move(point(50.0, 51.0)),
]

test "only letting go over the bucket fills it, and anything else tips the load" {
  (at, ending, bucket) = each(
    (bucket_rim, Gesture.release, 30),
    (point(66.0, 56.0), Gesture.release, 30),
    (point(61.0, 43.0), Gesture.release, 30),
    (point(56.0, 49.0), Gesture.release, 0),
    (point(63.0, 30.0), Gesture.release, 0),
    (point(200.0, 90.0), Gesture.release, 0),
    (bucket_rim, Gesture.leave, 0),
    (bucket_rim, Gesture.choose(:tongs), 0),
  )
  var hearth = over(with_bed(2))
  make_at_once(edit hearth, fill + [:move(at), ending])
  expect hearth.fire.load == 0 and hearth.fire.bucket == bucket * gram
  expect hearth.fire.bed.heaps[47..].sum() == (36 + 30 - bucket) * gram
}

test "a shovel that isn't pressed takes nothing" {
  var hearth = over(with_bed(2))
  make_at_once(edit hearth, [:choose(:shovel), :move(point(10.0, 51.0)), :move(point(50.0, 51.0))])
  expect hearth.fire == with_bed(2)
}

test "the shovel passes in front of the wood, and moves none of it" {
  var shoveled = opened_for(1), alone = copy shoveled
  press_with(edit shoveled, :shovel, 5.0, 41.0)
  for x in 5..60 {
    shoveled.make(:move(point(F64(x), 41.0 - F64(x % 15))))
    shoveled.advance(2)
    alone.advance(2)
  }

  expect shoveled.hearth.fire == alone.hearth.fire
}

// ## A choked grate

// Lets a second pass, with a log laid at 3:20 and every 100 seconds after.
fn feed(edit world: World, second: Int) {
  if second >= 200 and second % 100 == 0 { click_with(edit world, :log, 33.0, 30.0) }
  expect not watch(edit world, 1).has(smothered)
}

// Feeds a fire until the line first says that it's choked, and returns how many seconds that took.
fn fed_until_choked() -> (World, Int) {
  var world = World(), seconds = 0
  while line_of(world) != choked {
    feed(edit world, seconds)
    seconds += 1
    expect seconds <= 900
  }

  (world, seconds)
}

test "a fire that's fed chokes between 10:00 and 15:00, and still burns down to ash" {
  set_time_limit(10m)
  (start, choked_at) = fed_until_choked()
  var world = copy start
  expect choked_at >= 600 and 250 * gram <= ash_in_bed(world) < 252 * gram

  // The rail that the bars stand on is six cells above the floor.
  expect 5.0 < (world.hearth.fire.bed.depths().max() else 0.0) < 6.0

  for second in choked_at..900 {
    feed(edit world, second)
    expect line_of(world) == choked
  }

  lines = watch(edit world, 840)
  expect not lines.any(line => line == smothered or line == gentle or line == blazing)
  expect lines.last() == burned_down and world.hearth.fire.pieces.is_empty()
}

fn gas_from_two_logs(take world: World) -> Int {
  before = Grams.of(world.hearth.fire)
  for _ in 0..2 { click_with(edit world, :log, 33.0, 30.0) }
  pass(edit world, 60)
  after = Grams.of(world.hearth.fire)
  expect after.laid > before.laid + 2500
  after.gas - before.gas
}

test "shoveling out a choked grate brings the fire back" {
  set_time_limit(10m)
  (start, _) = fed_until_choked()
  var cleared = copy start, waited = copy start
  while ash_in_bed(cleared) >= 100 * gram {
    scoop(edit cleared)
    let_go_at(edit cleared, bucket_rim)
  }

  pass(edit cleared, 5)
  waited.advance(cleared.hearth.steps - waited.hearth.steps)
  expect line_of(cleared) != choked and line_of(waited) == choked
  expect gas_from_two_logs(waited) * 4 <= gas_from_two_logs(cleared) * 3
}

test "a choked fire is only smothered while the damper is shut, however deep the ash" {
  set_time_limit(10m)
  var world = started_with(stacked_over(with_bed(each(4, 40))))
  click_with(edit world, :matches, corner.x, corner.y)
  pass(edit world, 60)
  expect line_of(world) == choked

  world.set_damper(0.0)
  expect watch(edit world, 40) == [choked, smothered]
  world.set_damper(1.0)
  pass(edit world, 2)
  lines = watch(edit world, 900)
  expect not lines.has(smothered) and lines.last() == burned_down
}

test "glowing embers over a choked grate keep their line until the air is under 27%" {
  set_time_limit(5m)
  var hearth = stacked_over(with_bed(4))
  hearth.strike_match(corner)
  while Mood.of(hearth.fire) != :glowing { run_for(edit hearth, 5) }
  for (percent, expected) in [(29, Mood.glowing), (27, Mood.glowing), (26, Mood.choked)] {
    fire = in_air_of(percent, hearth.fire)
    expect Mood.of(fire, last_mood: :glowing, line: :glowing, is_open: true) == expected
    expect Mood.of(fire, last_mood: :choked, line: :dying, is_open: true) == :choked
  }
}

// ## Banking

// Tips a load over each third of the grate, from 5:00 to 5:15.
pub fn banked_fire() -> World {
  var world = opened_for(300)
  for x in [16.5, 33.0, 49.5] {
    pass(edit world, 3)
    scoop(edit world)
    let_go_at(edit world, point(x, 30.0))
    world.advance(56)
  }

  world
}

fn hottest_charcoal(world: World) -> F64 {
  halves = world.hearth.fire.pieces
    .flat_map(piece => piece.sections)
    .flat_map(section => [section.upper, section.lower])
  halves.filter(half => half.charcoal > 0).map(half => half.heat).max() else 0.0
}

test "banked embers keep until 12:00 wherever the damper is, and are cold by 25:00" {
  set_time_limit(10m)
  var world = banked_fire()
  pass(edit world, 10)
  expect watch(edit world, 5) == [banked]
  world.set_damper(each(1.0, 0.0))
  charcoal = Grams.of(world.hearth.fire).charcoal
  expect watch(edit world, 390) == [banked] and flames_in(world.hearth) == 0.0
  expect 100 <= Grams.of(world.hearth.fire).charcoal < charcoal
  expect world.hearth.fire.pieces.all(is_covered)

  expect not watch(edit world, 780).has(glowing)
  expect hottest_charcoal(world) < 300.0 and line_of(world) != banked
}

test "the bellows wake embers that were banked at 5:00, and at 12:00 they light kindling" {
  set_time_limit(10m)
  var world = banked_fire()
  pass(edit world, 405)

  // The nozzle may be over the embers, among them or under the bars.
  for y in [39.0, 44.0, 49.0] {
    var woken = copy world
    press_with(edit woken, :bellows, 12.0, y)
    for x in 0..10 {
      woken.make(:move(point(12.0 + F64(x) * 4.6, y)))
      pass(edit woken, 1)
    }

    woken.make(:release)
    pass(edit woken, 5)
    expect line_of(woken) == glowing
    for x in [22.0, 33.0, 44.0] { click_with(edit woken, :kindling, x, 40.0) }

    expect watch(edit woken, 30).any(line => line == gentle or line == blazing)
  }
}

test "the line doesn't swing between glowing and banked over damped embers that are part covered" {
  set_time_limit(10m)
  var world = opened_for(260)
  world.set_damper(0.35)
  press_with(edit world, :shovel, 2.0, 51.5)
  world.make(:move(point(62.0, 51.5)))
  let_go_at(edit world, point(16.5, 20.0))
  expect watch(edit world, 360) == [gentle, glowing, banked]
}

pub fn is_covered(piece: Piece) -> Bool { piece.sections.all(section => section.is_covered()) }

fn is_bare(piece: Piece) -> Bool { piece.sections.all(section => not section.is_covered()) }

fn piece_near(world: World, x: F64, y: F64) -> Piece {
  world.hearth.fire.pieces.min_by(piece => (piece.pose.at - point(x, y)).length())
    else panic("there are embers")
}

test "a jab or a lift uncovers that piece, which burns again, and the others keep their covers" {
  set_time_limit(5m)
  var start = banked_fire()
  pass(edit start, 45)
  for (tool, x, above) in [(Tool.poker, 26.0, 2.0), (Tool.tongs, 46.0, 0.0)] {
    var world = copy start
    was = piece_near(start, x, 42.0)

    // A jab at its middle would touch the coals under it too.
    press_with(edit world, tool, was.pose.at.x, was.pose.at.y - above)
    expect ash_in_bed(world) == ash_in_bed(start) + was.sections.size * gram
    if tool == :tongs { world.make(:move(point(x, 25.0))) } else { world.make(:release) }
    pass(edit world, 2)
    for piece in world.hearth.fire.pieces {
      if piece.id == was.id {
        expect is_bare(piece) and piece.sections[0].outer_heat(piece.sections[0].lower) > 500.0
      } else if start.hearth.fire.pieces.any(other => other.id == piece.id) {
        expect is_covered(piece)
      }
    }
  }
}

fn covers_on(piece: Piece) -> Text {
  piece.sections.map(section => "{section.cover / gram}").join("")
}

test "a load covers the parts beneath it with a gram each, and the rest joins the bed" {
  (from, covers, bed) = each(
    (point(33.0, 20.0), "000001111111100000", 22),
    (point(2.2, 20.0), "100000000000000000", 29),
    (point(33.0, 48.0), "000000000000000000", 30),
  )
  var fire = with_load(30 * gram)
  fire.lay(:log, Pose { at: point(33.0, 41.0) })
  var hearth = over(fire)
  hearth.tip_shovel(from)
  expect covers_on(hearth.fire.pieces[0]) == covers and hearth.fire.bed.heaps.sum() == bed * gram
}

test "a small load covers the highest parts, and under a gram covers nothing" {
  var fire = with_load(8 * gram + 999_999)
  for y in [41.0, 30.0] { fire.lay(:log, Pose { at: point(33.0, y) }) }
  fire.tip(point(33.0, 20.0))
  expect fire.pieces.map(covers_on) == ["000000000000000000", "000001111111100000"]
  expect fire.bed.heaps.sum() == 999_999
}

test "a match can't light covered kindling, though it lights bare" {
  grams = each(0, 30)
  var hearth = over(with_load(grams * gram))
  expect hearth.lay(:kindling, Pose { at: point(33.0, 44.0) })
  hearth.tip_shovel(point(33.0, 20.0))
  hearth.strike_match(point(33.0, 44.5))
  run_for(edit hearth, 5)
  expect (flames_in(hearth) > 0.0) == (grams == 0)
}

test "a coal that drops into the bed stays bare, however deep that is" {
  set_time_limit(5m)
  var hearth = stacked_over(with_bed(3))
  hearth.strike_match(corner)
  run_for(edit hearth, 100)
  expect hearth.fire.pieces.any(piece => piece.pose.at.y > 47.0) and hearth.fire.pieces.all(is_bare)
}

test "whatever the hand does to a banked fire, the ledger adds up and no cover is promised" {
  set_time_limit(10m)
  start = banked_fire()
  for seed in 0..12 {
    var world = copy start, rng = random.new(seed)
    for _ in 0..15 {
      world.make(:choose(if rng.below(2) == 0 { :shovel } else { Tool.all[rng.below(8)] }))
      for k in 0..4 {
        world.make(:move(point(rng.float() * 80.0 - 7.0, 60.0 - rng.float().powi(2) * 60.0)))
        if k == 0 { world.make(:press) }
        world.advance(rng.below(20))
      }

      world.make(if rng.below(5) == 0 { :leave } else { :release })
      world.advance(0)
      fire = world.hearth.fire
      sections = fire.pieces.flat_map(piece => piece.sections)
      expect Tally.of(fire).total() == fire.supplied and fire.load == 0
      expect sections.all(section => section.cover == 0 or section.cover == gram)
      expect sections.all(section => 15.0 < section.upper.heat < 1500.0)
      bare = sections.filter(section => section.cover == 0)
      if line_of(world) == glowing {
        expect bare.sum(section => section.upper.charcoal + section.lower.charcoal) >= 50 * gram
      }
    }
  }
}
