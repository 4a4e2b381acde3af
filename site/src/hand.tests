import ./hearth { run_for }

fn perform(edit hearth: Hearth, gestures: [Gesture]) {
  var hand = Hand()
  for gesture in gestures {
    hand.make(gesture, edit hearth)
    for _ in 0..30 { hearth.step() }
  }
}

fn with_one(wood: Wood) -> Hearth {
  var hearth = Hearth()
  _ = hearth.lay(wood, Pose { at: point(31.0, 45.0) })
  run_for(edit hearth, 1)
  hearth
}

test "a click lays one piece of the chosen wood, and a drag tilts it" {
  var hearth = Hearth(), hand = Hand()
  for gesture in [
    Gesture.choose(:kindling), :move(point(30.0, 20.0)), :press, :move(point(40.0, 30.0)),
  ] {
    hand.make(gesture, edit hearth)
  }

  expect hearth.fire.pieces.is_empty()
  hand.make(:release, edit hearth)
  hand.make(:release, edit hearth)
  [stick] = hearth.fire.pieces else panic("one stick was laid")
  expect stick.cut == :stick and stick.pose.at == point(30.0, 20.0)
  expect stick.pose.angle.is_near(0.785, 0.001)
}

test "the tongs lift a log, and it falls when they let go" {
  var hearth = with_one(:log)
  perform(edit hearth, [
    :choose(:tongs), :move(point(31.0, 41.0)), :press, :move(point(36.0, 15.0)),
  ])
  expect (hearth.fire.pieces[0].pose.at - point(36.0, 15.0)).length() < 2.0
  perform(edit hearth, [:release, :leave])
  expect hearth.fire.pieces[0].pose.at.y > 39.0
}

test "the tongs close on nothing in empty air" {
  var hearth = with_one(:log)
  perform(edit hearth, [
    :choose(:tongs), :move(point(31.0, 25.0)), :press, :move(point(36.0, 10.0)),
  ])
  expect hearth.fire.pieces[0].pose.at.y > 39.0
}

test "the poker pushes wood only while it's pressed" {
  is_pressed = each(true, false)
  var hearth = with_one(:round)
  start = if is_pressed { Gesture.press } else { Gesture.release }
  perform(edit hearth, [:move(point(22.0, 41.0)), start, :move(point(38.0, 41.0))])
  expect (hearth.fire.pieces[0].pose.at.x > 37.0) == is_pressed
}

test "a dropped match lands on kindling and lights it" {
  var hearth = with_one(:kindling)
  perform(edit hearth, [:choose(:matches), :move(point(31.0, 20.0)), :press, :release])
  run_for(edit hearth, 5)
  expect hearth.fire.pieces[0].sections.any(section => section.upper.charcoal > 0)
}

test "changing tools stops the bellows" {
  var hearth = Hearth()
  perform(edit hearth, [:choose(:bellows), :move(point(20.0, 45.0)), :press, :choose(:poker)])
  run_for(edit hearth, 1)
  expect hearth.bellows.stroke == 1.0
}
