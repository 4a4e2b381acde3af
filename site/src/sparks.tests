import ./hearth { burning }

fn thrown_in(take hearth: Hearth, steps: Int) -> Int {
  var sparks = Sparks()
  for _ in 0..steps {
    hearth.step()
    sparks.step(hearth)
  }

  sparks.thrown
}

test "a jab with the poker throws sparks from a burning log, and none from a cold one" {
  set_time_limit(2m)
  var lit = burning(60), cold = Hearth.laid()
  unprovoked = thrown_in(lit, 20)
  lit.thrust_poker(point(30.0, 35.0))
  cold.thrust_poker(point(30.0, 35.0))
  expect thrown_in(lit, 20) > unprovoked + 10
  expect thrown_in(cold, 20) == 0
}
