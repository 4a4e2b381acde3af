import random
import ./hearth { burning, newest_in, overreach, run_for }

// Half a second passes after each gesture.
fn make_slowly(edit hearth: Hearth, gestures: [Gesture]) {
  var hand = Hand()
  for gesture in gestures {
    hand.make(gesture, edit hearth)
    for _ in 0..30 { hearth.step() }
  }
}

fn with_one(wood: Wood) -> Hearth {
  var hearth = Hearth()
  _ = hearth.lay(wood, Pose { at: point(31.0, 45.0) })
  run_for(edit hearth, 1)
  hearth
}

test "a click lays one piece of the chosen wood, and a drag tilts it" {
  var hearth = Hearth(), hand = Hand()
  for gesture in [
    Gesture.choose(:kindling), :move(point(30.0, 20.0)), :press, :move(point(40.0, 30.0)),
  ] {
    hand.make(gesture, edit hearth)
  }

  expect hearth.fire.pieces.is_empty()
  hand.make(:release, edit hearth)
  hand.make(:release, edit hearth)
  [stick] = hearth.fire.pieces else panic("one stick was laid")
  expect stick.cut == :stick and stick.pose.at == point(30.0, 20.0)
  expect stick.pose.angle.is_near(0.785, 0.001)
}

test "a click just under the arch drops wood into an empty grate" {
  var hearth = Hearth()
  make_slowly(edit hearth, [:choose(:kindling), :move(point(33.0, 5.0)), :press, :release])
  expect hearth.fire.pieces.size == 1
}

test "the tongs lift a log, and it falls when they let go" {
  var hearth = with_one(:log)
  make_slowly(edit hearth, [
    :choose(:tongs), :move(point(31.0, 41.0)), :press, :move(point(36.0, 15.0)),
  ])
  expect (hearth.fire.pieces[0].pose.at - point(36.0, 15.0)).length() < 2.0
  make_slowly(edit hearth, [:release, :leave])
  expect hearth.fire.pieces[0].pose.at.y > 39.0
}

test "the tongs close on nothing in empty air" {
  var hearth = with_one(:log)
  make_slowly(edit hearth, [
    :choose(:tongs), :move(point(31.0, 25.0)), :press, :move(point(36.0, 10.0)),
  ])
  expect hearth.fire.pieces[0].pose.at.y > 39.0
}

test "the poker pushes wood only while it's pressed" {
  is_pressed = each(true, false)
  var hearth = with_one(:round)
  start = if is_pressed { Gesture.press } else { Gesture.release }
  make_slowly(edit hearth, [:move(point(22.0, 41.0)), start, :move(point(38.0, 41.0))])
  expect (hearth.fire.pieces[0].pose.at.x > 37.0) == is_pressed
}

test "a dropped match lands on kindling and lights it" {
  var hearth = with_one(:kindling)
  make_slowly(edit hearth, [:choose(:matches), :move(point(31.0, 20.0)), :press, :release])
  run_for(edit hearth, 5)
  expect hearth.fire.pieces[0].sections.any(section => section.upper.charcoal > 0)
}

test "changing tools stops the bellows" {
  var hearth = Hearth()
  make_slowly(edit hearth, [:choose(:bellows), :move(point(20.0, 45.0)), :press, :choose(:poker)])
  run_for(edit hearth, 1)
  expect hearth.bellows.stroke == 1.0
}

// Drops new wood between a wall and the grate, and forces it down and over with the tongs.
fn wedge(edit hearth: Hearth, wood: Wood, pose: Pose, toward: F64) {
  expect hearth.lay(wood, pose)
  run_for(edit hearth, 1)
  piece = newest_in(hearth)
  top = piece.pose.to_world(point(piece.along(0) * 0.8, 0.0))
  down = Gesture.move(point(toward, 50.0))
  make_slowly(edit hearth, [:choose(:tongs), :move(top), :press, down, down, :release])
  run_for(edit hearth, 2)
}

// Pulls the newest piece straight up, and says if it has come clear of the grate's horns.
fn lifts_out(edit hearth: Hearth) -> Bool {
  at = newest_in(hearth).pose.at
  up = Gesture.move(point(at.x, 6.0))
  make_slowly(edit hearth, [:choose(:tongs), :move(at), :press, up, up])
  body = newest_in(hearth).body()
  body.pose.at.y + body.corners().1.y < 38.5
}

test "a log that's been forced down beside the grate can be pulled out again" {
  var hearth = Hearth()

  // The fourth piece is a thick one.
  for _ in 0..3 { expect hearth.lay(:kindling, Pose { at: point(33.0, 44.0) }) }
  wedge(edit hearth, :log, Pose { at: point(2.0, 18.0), angle: 1.57 }, 10.0)
  expect newest_in(hearth).pose.at.y > 25.0
  expect lifts_out(edit hearth)
}

test "whatever the tongs can force into a gap, they can pull out of it" {
  set_time_limit(5m)
  seed = each(0..24)
  var hearth = Hearth(), rng = random.new(seed)

  // Each piece has another shape.
  for _ in 0..rng.below(12) { expect hearth.lay(:kindling, Pose { at: point(33.0, 44.0) }) }
  (wall, inward) = if seed % 2 == 0 { (firebox.left, 1.0) } else { (firebox.right, -1.0) }
  (wood, lean) = if seed % 3 == 0 { (Wood.round, 0.0) } else { (Wood.log, rng.float() * 20.0) }
  pose = Pose { at: point(wall, 18.0), angle: 1.5 + rng.float() * 0.15 }
  wedge(edit hearth, wood, pose, wall + inward * lean)
  expect lifts_out(edit hearth)
}

// Contacts are a little soft, so wood that's slammed into a wall sinks in for an instant.
const deepest_dent = 1.5

// Looks at every part of every piece after each step, since wood that's thrown out falls back.
fn step_and_check(edit hearth: Hearth, steps: Int) {
  for _ in 0..steps {
    hearth.step()
    for piece in hearth.fire.pieces {
      expect overreach(piece) < deepest_dent
      expect 0.0 <= piece.pose.jolt <= 1.0
      for section in piece.sections {
        expect 15.0 < section.upper.heat < 1500.0 and 15.0 < section.lower.heat < 1500.0
      }
    }
  }
}

test "wood that's flung upward with the tongs hits the top of the firebox, and falls back" {
  var hearth = with_one(each(:log, :round, :kindling)), hand = Hand(), highest = firebox.floor
  for gesture in [
    Gesture.choose(:tongs),
    :move(hearth.fire.pieces[0].pose.at),
    :press,
    :move(point(31.0, -10.0)),
  ] {
    hand.make(gesture, edit hearth)
  }

  for step in 0..180 {
    if step == 15 { hand.make(:release, edit hearth) }
    step_and_check(edit hearth, 1)
    body = hearth.fire.pieces[0].body()
    highest = min(highest, body.pose.at.y + body.corners().0.y)
  }

  expect highest.is_near(firebox.top, 0.3) and hearth.fire.pieces[0].pose.at.y > 39.0
}

type Deed = use(tool: Tool, from: (u8, u8), to: (u8, u8)) | slide_damper(u8)

// These reach well past the firebox on every side.
fn drawn_point(pair: (u8, u8)) -> Point { point(F64(pair.0 % 100) - 17.0, F64(pair.1 % 80) - 10.0) }

test "an empty grate has room for any wood, wherever it's pressed and dragged" (
  from: (u8, u8),
  to: (u8, u8),
) {
  var hearth = Hearth(), hand = Hand()
  tool = each(Tool.log, :round, :kindling)
  for gesture in [Gesture.choose(tool), :move(drawn_point(from)), :press, :move(drawn_point(to))] {
    hand.make(gesture, edit hearth)
    expect not hand.finds_no_room(hearth)
  }

  hand.make(:release, edit hearth)
  expect hearth.fire.pieces.size == 1 and overreach(hearth.fire.pieces[0]) < 0.001
}

test "whatever the hand does, the wood stays in the fireplace at a sane heat" (deeds: [Deed; 6]) {
  set_time_limit(3m)
  var hearth = burning(2), hand = Hand()
  for deed in deeds {
    match deed {
      :slide_damper(opening) => hearth.set_damper(F64(opening) / 255.0)
      :use(tool, from, to) => {
        for gesture in [
          Gesture.choose(tool),
          :move(drawn_point(from)),
          :press,
          :move(drawn_point(to)),
          :release,
        ] {
          hand.make(gesture, edit hearth)
          step_and_check(edit hearth, 6)
        }
      }
    }
  }

  for piece in hearth.fire.pieces {
    expect 0.0 < piece.pose.at.x < firebox.right and piece.pose.at.y < firebox.floor
    expect piece.sections.all(section => 15.0 < section.lower.heat < 1500.0)
  }
}

fn anywhere(edit rng: random.Rng) -> Point { drawn_point((u8(rng.below(100)), u8(rng.below(80)))) }

// A press at a random place seldom lands on wood, so this aims at some, and then jerks it about.
fn thrash(edit hearth: Hearth, edit rng: random.Rng) {
  var hand = Hand()
  tools = [Tool.tongs, :tongs, :tongs, :poker, :poker, :log, :round, :kindling]
  piece = hearth.fire.pieces[rng.below(hearth.fire.pieces.size)]
  grip = piece.pose.to_world(point(piece.along(rng.below(piece.sections.size)), 0.0))
  for gesture in [Gesture.choose(tools[rng.below(tools.size)]), :move(grip), :press] {
    hand.make(gesture, edit hearth)
  }

  for _ in 0..=rng.below(4) {
    hand.make(:move(anywhere(edit rng)), edit hearth)
    step_and_check(edit hearth, 3 + rng.below(20))
  }

  hand.make(:release, edit hearth)
}

test "logs and embers that are thrashed about never leave the firebox, and settle inside it" {
  set_time_limit(10m)
  start = burning(each(2, 200))
  for seed in 0..30 {
    var hearth = copy start, rng = random.new(seed)
    for _ in 0..8 { thrash(edit hearth, edit rng) }
    step_and_check(edit hearth, 120)

    // A log on end can jam between a wall and the grate's horn, in a gap that's a cell too narrow.
    for piece in hearth.fire.pieces { expect overreach(piece) < 0.5 }
  }
}
