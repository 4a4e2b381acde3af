import ./firebox { index }

fn with_embers(depth: Int) -> Radiance {
  var radiance = Radiance.of_flames(List.filled(cell_count, 0.0))
  for y in 40..40 + depth {
    for x in 20..46 { radiance.add_surface(index(x, y), 2.0, 727.0) }
  }

  radiance.spread()
  radiance
}

test "embers warm what's near them more than what's far" {
  radiance = with_embers(1)
  expect radiance.seen_from(index(33, 38)) > 0.5 and radiance.seen_from(index(33, 10)) < 0.05
}

test "a deep bed of embers is no brighter than each of them" {
  expect 0.9 < with_embers(12).seen_from(index(33, 45)) < 1.0
}
