import ./body { Knot, Pose }

fn log(id: Int, x: F64, y: F64, angle: F64 = 0.0, radius: F64 = 3.0) -> Body {
  knots = List.filled(16, Knot { offset: 0.0, radius })
  Body { id, pose: Pose { at: point(x, y), angle }, length: 32.0, knots }
}

fn after(take bodies: List<Body>, seconds: Int, grip: Grip? = none) -> List<Body> {
  var stack = Stack()
  ground = List.filled(firebox.columns, firebox.floor)
  for _ in 0..seconds * 60 { stack.step(edit bodies, ground, grip, 1.0 / 60.0) }
  bodies
}

test "a dropped log comes to rest on the grate" {
  [fallen] = after([log(1, 33.0, 10.0, angle: 0.3)], 3) else panic("there's one log")
  expect fallen.pose.at.y.is_near(contacts.grate_y - 3.7, 0.15)
  expect fallen.pose.angle.abs() < 0.02 and fallen.pose.velocity.length() < 0.1
}

test "a stack of logs on thin sticks stands still" {
  stack = List.filled_by(6, k => {
    log(k, 33.0, 41.0 - F64(k) * 4.0, radius: if k % 2 == 0 { 3.0 } else { 0.5 })
  })

  settled = after(stack, 2)
  later = after(settled, 10)
  for k in 0..6 {
    expect settled[k].pose.at.y.is_near(41.3 - F64(k) * 3.5, 0.6)
    expect (later[k].pose.at - settled[k].pose.at).length() < 0.2
  }
}

test "a small coal falls between the bars, and a large one doesn't" {
  small = Body.ball(1, Pose { at: point(35.1, 30.0) }, 1.0)
  large = Body.ball(2, Pose { at: point(22.5, 30.0) }, 2.0)
  fallen = after([small, large], 3)
  expect fallen[0].pose.at.y.is_near(firebox.floor - 1.0, 0.1)
  expect fallen[1].pose.at.y < contacts.grate_y
}

test "a log that's held by its middle stays level, and one that's held by its end hangs" {
  goal = point(33.0, 5.0)
  level = after([log(1, 33.0, 40.0)], 3, grip: Grip { id: 1, local: point(2.0, 0.0), goal })[0].pose
  expect (level.to_world(point(2.0, 0.0)) - goal).length() < 0.2 and level.angle.abs() < 0.1
  hanging = after([log(1, 33.0, 40.0)], 3, grip: Grip { id: 1, local: point(-15.0, 0.0), goal })
  expect hanging[0].pose.angle > 0.9
}

test "a log can't be dragged through a wall or the grate" {
  goal = each(point(-50.0, 20.0), point(120.0, 20.0), point(33.0, 90.0))
  dragged = after([log(1, 33.0, 20.0)], 3, grip: Grip { id: 1, local: point(0.0, 0.0), goal })
  expect 16.0 < dragged[0].pose.at.x < 50.0 and dragged[0].pose.at.y < 42.0
}
