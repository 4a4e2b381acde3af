import random
import ./mood { Mood }
import ./tally { Tally }
import ./tending { mean_flames, pass, press_with, started_with }

pub fn run_for(edit hearth: Hearth, seconds: Int) {
  for _ in 0..seconds * steps_a_second { hearth.step() }
}

pub fn flames_in(hearth: Hearth) -> F64 { hearth.fire.air.flames.sum() }

pub fn newest_in(hearth: Hearth) -> Piece { hearth.fire.pieces.last() else panic("there's wood") }

// How far a piece sticks out past the walls, the floor or the top. A NaN fails any comparison.
pub fn overreach(piece: Piece) -> F64 {
  var most = 0.0
  for disc in piece.body().discs() {
    (low, high) = (disc.center - disc.radius, disc.center + disc.radius)
    most = max(most, max(firebox.left - low.x, high.x - firebox.right))
    most = max(most, max(firebox.top - low.y, high.y - firebox.floor))
  }

  most
}

pub fn over(take fire: Fire) -> Hearth { Hearth { fire } }

// The same fire, as if its last match had gone out this long ago, or none had been struck.
pub fn after_match(hearth: Hearth, steps_since_match: Int?) -> Hearth {
  Hearth { ..hearth, lit_match: none, steps_since_match }
}

pub fn stacked_over(take fire: Fire) -> Hearth {
  var hearth = over(fire)
  for (wood, x, y, angle) in good_stack {
    expect hearth.lay(wood, Pose { at: point(x, y), angle })
    run_for(edit hearth, 1)
  }

  hearth
}

// A good stack, this long after it was lit.
pub fn burning(seconds: Int) -> Hearth {
  var hearth = Hearth.laid()
  hearth.strike_match(corner)
  run_for(edit hearth, seconds)
  hearth
}

test "a stack that isn't lit stands as it was laid" {
  var hearth = Hearth.laid()
  before = hearth.fire.pieces.map(piece => piece.pose.at)
  run_for(edit hearth, 10)
  expect hearth.fire.pieces.size == good_stack.size
  expect Tally.of(hearth.fire) == Tally { wood: hearth.fire.supplied }
  for k, piece in hearth.fire.pieces { expect (piece.pose.at - before[k]).length() < 0.3 }

  // A knock adds to the load on a log, so there mustn't be any at rest.
  expect hearth.fire.pieces.all(piece => piece.pose.jolt == 0.0)
}

test "a good stack catches, chars, breaks up and burns down to ash" {
  set_time_limit(10m)
  var hearth = burning(60)
  expect Mood.of(hearth.fire) == :blazing

  run_for(edit hearth, 180)
  embers = Tally.of(hearth.fire)
  expect embers.charcoal > embers.wood
  expect hearth.fire.pieces.count(piece => piece.cut == :log) > 2

  run_for(edit hearth, 90)
  expect Mood.of(hearth.fire) == :glowing

  run_for(edit hearth, 210)
  expect Mood.of(hearth.fire) == :spent
  end = Tally.of(hearth.fire)
  expect end.total() == hearth.fire.supplied
  expect end.wood == 0 and end.charcoal == 0
  expect hearth.fire.bed.depths().any(depth => depth > 1.5)
}

type Layout = mirrored | flat | rounds_only | lean_to | tall

// Each has kindling at the bottom, as a person might build it.
fn wood_in(layout: Layout) -> List<(Wood, F64, F64, F64)> {
  kindling: List<(Wood, F64, F64, F64)> = [
    (:kindling, 33.0, 43.0, 0.0),
    (:kindling, 31.0, 41.0, 0.2),
    (:kindling, 35.0, 40.0, -0.2),
    (:kindling, 33.0, 39.0, 0.0),
  ]
  props = [18.3, 47.7].map(x => (Wood.round, x, 41.0, 0.0))
  logs = List.filled(3, (Wood.log, 33.0, 34.0, 0.0))
  match layout {
    :mirrored => good_stack.map(((wood, x, y, angle)) => (wood, 66.0 - x, y, -angle))
    :flat => kindling + logs[..2]
    :rounds_only => kindling + [25.0, 33.0, 41.0].map(x => (Wood.round, x, 35.0, 0.0))
    :lean_to => props[1..] + kindling + List.filled(2, (Wood.log, 33.0, 35.0, -0.2))
    :tall => props + kindling + logs
  }
}

fn expect_only_ash(hearth: Hearth) {
  end = Tally.of(hearth.fire)
  expect Mood.of(hearth.fire) == :spent and hearth.fire.pieces.is_empty()
  expect end.wood == 0 and end.charcoal == 0

  // Dry wood leaves 12% of 24% as ash, and damp wood a little less.
  expect end.total() * 2 / 100 < hearth.fire.bed.heaps.sum() < end.total() * 3 / 100
}

test "other good stacks burn down to nothing but ash, lit from either end" {
  set_time_limit(10m)
  (layout, x) = each(
    (Layout.mirrored, 41.0),
    (Layout.flat, 27.0),
    (Layout.rounds_only, 39.0),
    (Layout.lean_to, 27.0),
    (Layout.tall, 39.0),
  )
  var hearth = Hearth()
  for (wood, across, down, angle) in wood_in(layout) {
    expect hearth.lay(wood, Pose { at: point(across, down), angle })
    run_for(edit hearth, 1)
  }

  hearth.strike_match(point(x, 44.0))
  run_for(edit hearth, 600)
  expect_only_ash(hearth)
}

test "one match won't light a damp log" {
  var hearth = Hearth()
  expect hearth.lay(:log, Pose { at: point(33.0, 45.0) })
  hearth.strike_match(point(33.0, 46.0))
  run_for(edit hearth, 15)
  after = Tally.of(hearth.fire)
  expect after.gas > 0 and after.wood > after.total() * 98 / 100 and flames_in(hearth) == 0.0
}

test "wood is laid on top of what's there, until there's no room" {
  var hearth = Hearth()
  for _ in 0..20 { _ = hearth.lay(:log, Pose { at: point(-10.0, 60.0) }) }
  heights = hearth.fire.pieces.map(piece => piece.pose.at.y)
  expect 4 <= heights.size <= 7
  for k in 1..heights.size { expect heights[k] < heights[k - 1] - 4.5 }
}

test "wood that's laid at any tilt, by any edge, is inside the firebox" {
  wood = each(Wood.log, :round, :kindling)
  var hearth = Hearth()
  for _ in 0..20 {
    for at in [point(2.0, 7.0), point(33.0, 7.0), point(64.0, 20.0), point(33.0, 52.0)] {
      for turn in 0..16 {
        pose = Pose { at, angle: F64(turn) * 0.3927 }
        piece = hearth.room_for(wood, pose) else panic("there's room above the grate")
        expect overreach(piece) < 0.001
      }
    }

    // The next piece has another shape.
    hearth.fire.lay(:kindling, Pose { at: point(33.0, 52.0) })
  }
}

test "a stick is never laid through the middle of another" {
  var hearth = Hearth()
  expect hearth.lay(:kindling, Pose { at: point(33.0, 20.0) })
  for across in 0..120 {
    for down in 0..40 {
      at = point(27.0, 18.0) + point(F64(across), F64(down)) * 0.1
      upright =
        hearth.room_for(:kindling, Pose { at, angle: 1.57 }) else panic("there's room above")
      expect upright.pose.at.y < 13.0
    }
  }
}

// How far one body is sunk into another, looking at every tenth of a cell along it.
fn overlap(body: Body, other: Body) -> F64 {
  var most = 0.0
  for tenth in -180..=180 {
    disc = body.disc_near(F64(tenth) * 0.1)
    most = max(most, -other.gap_to(Disc { ..disc, center: body.pose.to_world(disc.center) }))
  }

  most
}

fn near_the_middle(edit rng: random.Rng) -> Pose {
  Pose { at: point(29.0, 24.0) + point(rng.float(), rng.float()) * 8.0, angle: rng.float() * 6.3 }
}

test "new wood at most grazes what's there, at any tilt" {
  set_time_limit(3m)
  var rng = random.new(1), start = Hearth(), laid = 0
  woods = [Wood.kindling, :kindling, :kindling, :log, :round]
  for _ in 0..20 {
    for _ in 0..1500 {
      var hearth = copy start
      if not hearth.lay(woods[rng.below(5)], near_the_middle(edit rng)) { continue }
      first = newest_in(hearth)
      second = hearth.room_for(woods[rng.below(5)], near_the_middle(edit rng)) else continue
      expect overlap(second.body(), first.body()) < 0.3
      laid += 1
    }

    // The next pieces have other shapes.
    start.fire.lay(:kindling, Pose { at: point(33.0, 52.0) })
  }

  expect laid > 20_000
}

test "a log isn't stood on a stack that would leave it sticking up the flue" {
  var hearth = Hearth.laid()
  expect not hearth.lay(:log, Pose { at: point(33.0, 10.0), angle: 1.5 })
  expect hearth.lay(:log, Pose { at: point(33.0, 10.0) })
}

fn smothered_for(seconds: Int, lit_for: Int) -> Hearth {
  var hearth = burning(lit_for)
  hearth.set_damper(0.0)
  run_for(edit hearth, seconds)
  hearth
}

test "shutting the damper smothers the fire, and the bellows bring it back" {
  set_time_limit(10m)
  var left_alone = started_with(smothered_for(30, lit_for: 70))
  expect flames_in(left_alone.hearth) < 5.0

  var blown = copy left_alone
  press_with(edit blown, :bellows, 30.0, 44.0)
  pass(edit blown, 8)
  pass(edit left_alone, 8)
  expect mean_flames(edit blown) > 150.0 and mean_flames(edit left_alone) < 5.0
  expect Tally.of(blown.hearth.fire).ash > Tally.of(left_alone.hearth.fire).ash
}

// Opens the damper for ten seconds, with or without the bellows, and then lets go of them.
fn aired(smothered: Hearth, is_pumped: Bool) -> Hearth {
  var hearth = copy smothered
  hearth.set_damper(1.0)
  hearth.reach_for(point(30.0, 44.0))
  hearth.bellows.pump(is_pumped)
  run_for(edit hearth, 10)
  hearth.let_go()
  hearth
}

test "a fire that the bellows have revived goes on blazing after they're put down" {
  set_time_limit(10m)
  (lit_for, shut_for) = each((10, 100), (20, 30), (70, 200))
  smothered = smothered_for(shut_for, lit_for)
  expect Mood.of(smothered.fire) == :smothered

  var blown = aired(smothered, true)
  expect Tally.of(blown.fire).wood < Tally.of(aired(smothered, false).fire).wood
  run_for(edit blown, 30)
  var later = started_with(blown)
  expect not later.hearth.bellows.is_working() and mean_flames(edit later) > 400.0
}

test "the bellows save a fire that's too far gone for the damper, and it burns down to ash" {
  set_time_limit(10m)
  var smothered = smothered_for(120, lit_for: 20)

  // Opening the damper is enough at first, so this waits until it isn't.
  loop {
    var opened = aired(smothered, false)
    run_for(edit opened, 20)
    if Mood.of(opened.fire) == :cold { break }
    run_for(edit smothered, 3)
    expect Mood.of(smothered.fire) == :smothered
  }

  var blown = aired(smothered, true)
  run_for(edit blown, 20)
  expect Mood.of(blown.fire) == :blazing
  run_for(edit blown, 560)
  expect_only_ash(blown)
}

test "the bellows can't light cold wood" {
  var hearth = Hearth.laid()
  hearth.bellows.at = corner
  hearth.bellows.pump(true)
  run_for(edit hearth, 5)
  expect Tally.of(hearth.fire).wood == hearth.fire.supplied
}

test "a match goes out at once in a smothered firebox" {
  set_time_limit(2m)
  var hearth = burning(20)
  hearth.set_damper(0.0)
  run_for(edit hearth, 15)
  hearth.strike_match(point(33.0, 12.0), is_held: true)
  hearth.step()
  hearth.step()
  expect hearth.lit_match is none
}

test "a jab breaks a charred log, and embers light the kindling that's laid on them" {
  set_time_limit(10m)
  var embers = burning(210)
  longest = embers.fire.pieces.max_by(piece => piece.sections.size) else panic("there are logs")
  var jabbed = copy embers
  jabbed.thrust_poker(longest.pose.at)
  jabbed.let_go()
  for _ in 0..2 {
    jabbed.step()
    embers.step()
  }

  expect sections_of(embers, longest.id) == longest.sections.size
  expect sections_of(jabbed, longest.id) < longest.sections.size

  run_for(edit embers, 90)
  expect Mood.of(embers.fire) == :glowing
  for x in [25.0, 41.0] { expect embers.lay(:kindling, Pose { at: point(x, 45.0) }) }
  run_for(edit embers, 10)
  expect flames_in(embers) > 30.0
}

fn sections_of(hearth: Hearth, id: Int) -> Int {
  hearth.fire.pieces.first_where(piece => piece.id == id)?.sections.size else 0
}
