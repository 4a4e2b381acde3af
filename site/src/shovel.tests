// Tending a fire with the shovel. Times are from opening the page.
import ./fire { with_bed }
import ./hand { Gesture, Hand }
import ./hearth { Hearth, over, steps_a_second }
import ./tally { Grams, Tally }
import ./world { World, click, take_up }

const gram = 1_000_000

pub fn opened_for(seconds: Int) -> World {
  var world = World()
  pass(edit world, seconds)
  world
}

pub fn pass(edit world: World, seconds: Int) {
  for _ in 0..seconds * 15 { world.advance(steps_a_second / 15) }
}

pub fn bed_of(world: World) -> Int { world.hearth.fire.bed.heaps.sum() }

// Presses the shovel, and drags it along the whole bed in a second.
pub fn scoop(edit world: World) {
  take_up(edit world, :shovel, 2.0, 51.5)
  world.make(:press)
  for x in 2..=62 by 4 {
    world.make(:move(point(F64(x), 51.5)))
    world.advance(4)
  }
}

pub fn let_go_at(edit world: World, at: Point) {
  world.make(:move(at))
  world.make(:release)
}

// These figures are from before there was a shovel.
test "a fire that's never shoveled burns as it did, to the microgram, up to 150 g of ash" {
  set_time_limit(5m)
  var alone = opened_for(200), fed = copy alone
  pass(edit alone, 250)
  expect Tally.of(alone.hearth.fire) == Tally { charcoal: 6808568, ash: 122878973, gas: 4864101273 }

  for seconds in [100, 100, 50] {
    take_up(edit fed, :log, 33.0, 30.0)
    click(edit fed)
    pass(edit fed, seconds)
  }

  expect bed_of(fed) == 148380791
  expect Tally.of(fed.hearth.fire)
    == Tally { wood: 1099414331, charcoal: 507896477, ash: 155959063, gas: 8357121981 }
}

test "the ash of a whole fire can be tipped back or put in the bucket, and the ledger stands" {
  set_time_limit(5m)
  var world = opened_for(540)
  before = Grams { wood: 0, charcoal: 0, ash: 123, bucket: 0, gas: 4870, laid: 4993 }
  bed = bed_of(world)
  expect Grams.of(world.hearth.fire) == before

  scoop(edit world)
  world.make(:move(point(33.0, 27.0)))
  expect world.hearth.fire.load == 30 * gram and Grams.of(world.hearth.fire) == before
  world.make(:choose(:poker))
  expect bed_of(world) == bed and Grams.of(world.hearth.fire) == before

  was = copy world.hearth
  take_up(edit world, :shovel, 33.0, 27.0)
  click(edit world)
  expect world.hearth.fire == was.fire

  for bucket in [30, 60, 90, 120, 123] {
    scoop(edit world)
    let_go_at(edit world, bucket_rim)
    expect Grams.of(world.hearth.fire) == Grams { ..before, bucket }
  }

  expect bed_of(world) == 0
}

fn perform(edit hearth: Hearth, gestures: [Gesture]) {
  var hand = Hand()
  for gesture in gestures { hand.make(gesture, edit hearth) }
}

const fill: List<Gesture> = [
  :choose(:shovel), :move(point(10.0, 51.0)), :press, :move(point(50.0, 51.0)),
]

test "only letting go over the bucket fills it, and anything else tips the load" {
  (at, ending, bucket) = each(
    (bucket_rim, Gesture.release, 30),
    (point(66.0, 56.0), Gesture.release, 30),
    (point(61.0, 43.0), Gesture.release, 30),
    (point(56.0, 49.0), Gesture.release, 0),
    (point(63.0, 30.0), Gesture.release, 0),
    (point(200.0, 90.0), Gesture.release, 0),
    (bucket_rim, Gesture.leave, 0),
    (bucket_rim, Gesture.choose(:tongs), 0),
  )
  var hearth = over(with_bed(2))
  perform(edit hearth, fill + [:move(at), ending])
  expect hearth.fire.load == 0 and hearth.fire.bucket == bucket * gram
  expect hearth.fire.bed.heaps[47..].sum() == (36 + 30 - bucket) * gram
}

test "a shovel that isn't pressed takes nothing" {
  var hearth = over(with_bed(2))
  perform(edit hearth, [:choose(:shovel), :move(point(10.0, 51.0)), :move(point(50.0, 51.0))])
  expect hearth.fire == with_bed(2)
}

test "the shovel passes in front of the wood, and moves none of it" {
  var shoveled = opened_for(1), alone = copy shoveled
  take_up(edit shoveled, :shovel, 5.0, 41.0)
  shoveled.make(:press)
  for x in 5..60 {
    shoveled.make(:move(point(F64(x), 41.0 - F64(x % 15))))
    shoveled.advance(2)
    alone.advance(2)
  }

  expect shoveled.hearth.fire == alone.hearth.fire
}
