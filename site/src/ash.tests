test "ash that falls in one place slumps into a mound there" {
  var bed = Bed()
  bed.add(20.5, 30_000_000)
  for _ in 0..600 { bed.slump() }
  depths = bed.depths()
  expect bed.heaps.sum() == 30_000_000
  expect depths[20] > depths[15] > depths[12] > 0.0 and depths[40] == 0.0
}

test "no amount of ash reaches the grate" (mass: Mass) { expect depth_of(mass) < 7.0 }

test "a dent stands for a while, and then crumbles" {
  var bed = Bed()
  bed.scatter(33.0, 32.0, 192_000_000)
  for column in 30..36 { expect bed.dig(column, 30_000_000) == 3_000_000 }
  for _ in 0..300 { bed.slump() }
  expect bed.depth(33) < bed.depth(26) - 2.0
  for _ in 0..3000 { bed.slump() }
  expect bed.depth(33) > bed.depth(26) - 1.6 and bed.heaps.sum() == 174_000_000
}

fn bed_with(grams: Int) -> Bed {
  var bed = Bed()
  bed.add(20.5, grams * 1_000_000)
  bed
}

test "a bed holds back more air as it grows past 150 g, but never all, and stays under the bars" {
  expect bed_with(0).airway() == 1.0 and bed_with(150).airway() == 1.0
  for grams in 151..350 {
    expect bed_with(grams).airway() < bed_with(grams - 1).airway()
  }

  expect bed_with(1_000_000).airway() > 0.2 and bed_with(1_000_000).depth(20) < 7.0
}

test "a bed chokes the grate from 250 g until it's under 200 g" {
  var bed = bed_with(249)
  expect not bed.is_choking
  bed.add(20.5, 1_000_000)
  _ = bed.dig(20, 50_000_000)
  expect bed.is_choking
  _ = bed.dig(20, 1)
  bed.add(20.5, 50_000_000)
  expect not bed.is_choking
}
