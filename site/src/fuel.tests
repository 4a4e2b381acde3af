fn heated(wood: Mass, water: Mass, heat: F64) -> Fuel { Fuel { wood, water, heat } }

test "hot wood gives off its water first, and then its gas" {
  var fuel = heated(1000, 200, 500.0), cell = Cell {}
  expect fuel.char(edit cell, 1000) == 0
  expect fuel.dry(edit cell, 1000) == 200
  expect fuel.char(edit cell, 1000) == 1000
  expect fuel.charcoal == 240 and cell.gas == gas.Gas { steam: 200, fuel: 760 }
}

test "charcoal burns to ash, which can then fall" {
  var fuel = Fuel { water: 0, wood: 0, charcoal: 1000, heat: 700.0 }, cell = Cell {}
  expect fuel.burn(edit cell, 5000) == 1000
  expect fuel.ash == 120 and cell.gas.smoke == 880
  expect fuel.shed(1.0) == 120 and fuel.mass() == 0
}

test "charcoal needs both heat and oxygen" {
  var cold = Fuel { water: 0, wood: 0, charcoal: 1000, heat: 299.0 }, fresh = Cell {}
  var hot = Fuel { ..cold, heat: 900.0 }, stale = Cell { oxygen: 0 }
  expect cold.burn(edit fresh, 1000) == 0
  expect hot.burn(edit stale, 1000) == 0
}
