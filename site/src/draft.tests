import ./body { Knot, Pose }

// Lifts the air over the middle of the grate for four seconds, as a fire would.
fn lifted(damper: F64) -> Draft {
  var draft = Draft()
  draft.set_damper(damper)
  for _ in 0..120 {
    draft.coast(1.0 / 30.0)
    for y in 20..44 {
      for x in 28..38 { draft.push(index(x, y), point(0.0, -4.0)) }
    }

    draft.balance()
  }

  draft
}

fn Draft.up_the_flue(self) -> F64 { -@down[columns..2 * columns].sum() }

fn Draft.in_at_the_vents(self) -> F64 {
  List.filled_by(rows, y => @across[index(1, y)] - @across[index(columns - 1, y)]).sum()
}

test "rising air pulls as much in at the vents as goes up the flue" {
  draft = lifted(1.0)
  expect draft.up_the_flue() > 200.0
  expect (draft.in_at_the_vents() / draft.up_the_flue()).is_near(1.0, 0.05)
  expect draft.velocity(index(10, 48)).x > 5.0 and draft.velocity(index(55, 48)).x < -5.0
}

test "with the damper shut, the air goes round and none comes or goes" {
  draft = lifted(0.0)
  expect draft.up_the_flue() == 0.0 and draft.in_at_the_vents() == 0.0
  expect draft.velocity(index(33, 25)).y < -10.0 and draft.velocity(index(3, 20)).y > 1.0
}

test "air goes faster through a gap between logs than past their faces" {
  logs = [15.0, 51.0].map(x => Body {
    id: 1,
    pose: Pose { at: point(x, 30.0) },
    length: 28.0,
    knots: List.filled(14, Knot { offset: 0.0, radius: 3.0 }),
  })

  var draft = Draft()
  for _ in 0..120 {
    draft.coast(1.0 / 30.0)
    for cell in index(0, 5)..index(0, 20) { draft.push(cell, point(0.0, -4.0)) }
    draft.obstruct(logs, 1.0 / 30.0)
    draft.balance()
  }

  expect draft.velocity(index(33, 30)).y < draft.velocity(index(18, 30)).y * 3.0 < 0.0
}
