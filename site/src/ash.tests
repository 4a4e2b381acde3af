test "ash that falls in one place slumps into a mound there" {
  var bed = Bed()
  bed.add(20.5, 30_000_000)
  for _ in 0..600 { bed.slump() }
  depths = bed.depths()
  expect bed.heaps.sum() == 30_000_000
  expect depths[20] > depths[15] > depths[12] > 0.0 and depths[40] == 0.0
}

test "no amount of ash reaches the grate" (mass: Mass) { expect depth_of(mass) < 7.0 }
