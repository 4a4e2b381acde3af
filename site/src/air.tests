const tick = 1.0 / 30.0

// Feeds a jet of gas into the air above the grate, for three seconds.
fn with_jet(heat: F64, damper: F64 = 1.0, oxygen: Mass = fresh_oxygen) -> Air {
  var air = Air(), draft = Draft()
  draft.set_damper(damper)
  for edit cell in air.cells { cell.oxygen = oxygen }
  for step in 0..90 {
    for x in 31..35 {
      air.cells[index(x, 42)].gas.fuel += 20_000
      air.cells[index(x, 42)].heat = heat
    }

    air.burn(tick)
    draft.coast(tick)
    air.stir(edit draft, F64(step) * tick, tick)
    draft.balance()
    air.drift(draft, tick)
  }

  air
}

test "a hot jet of gas makes a flame above it, and its smoke goes up the flue" {
  air = with_jet(700.0)
  expect air.flames[index(0, 30)..index(0, 41)].sum() > 3.0
  expect air.flames[index(0, 46)..].sum() == 0.0
  expect air.escaped > 1_000_000
  expect air.cells.sum(Cell.mass) + air.escaped == 90 * 4 * 20_000
}

test "a warm jet rises without burning" {
  air = with_jet(300.0)
  expect air.cells.all(cell => cell.gas.smoke == 0)
  expect air.cells[..index(0, 20)].any(cell => cell.gas.fuel > 100)
}

test "a hot jet makes no flame in a shut firebox that has no oxygen" {
  air = with_jet(700.0, damper: 0.0, oxygen: 0)
  expect air.cells.all(cell => cell.gas.smoke == 0) and air.escaped == 0
}

// Fresh air, after this much gas has gone up the flue.
pub fn with_escaped(escaped: Mass) -> Air { Air { escaped } }

// The same air, with this much flame in one cell.
pub fn flaming(flames: F64, take air: Air) -> Air {
  air.flames[index(33, 40)] = flames
  air
}
