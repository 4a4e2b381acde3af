fn full_of_gas(oxygen: Mass, heat: F64) -> Cell { Cell { gas: Gas { fuel: 500 }, oxygen, heat } }

test "hot gas burns until the oxygen runs out" {
  var cell = full_of_gas(200, 600.0)
  expect cell.burn(1000) == 200
  expect cell.gas == Gas { fuel: 300, smoke: 200 } and cell.oxygen == 0
  expect cell.burn(1000) == 0
}

test "gas in cool air doesn't burn" {
  var cell = full_of_gas(200, each(20.0, 339.9, F64.nan()))
  expect cell.burn(1000) == 0
}

test "a share of the gas is taken from each kind" {
  var gas = Gas { steam: 100, fuel: 41, smoke: 8 }
  expect gas.take_share(0.25) == Gas { steam: 25, fuel: 10, smoke: 2 }
  expect gas == Gas { steam: 75, fuel: 31, smoke: 6 }
}
