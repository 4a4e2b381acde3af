import ./air { flaming, with_escaped }
import ./body { Disc }
import ./firebox { center_of, columns }
import ./piece { burn_down }

const tick_seconds = 1.0 / 30.0

// One piece in the middle of the firebox, charred right through and at 700 degrees.
fn charred(wood: Wood, angle: F64) -> Fire {
  var fire = Fire()
  fire.lay(wood, Pose { at: point(33.0, 27.0), angle })
  for edit section in fire.pieces[0].sections { burn_down(edit section, 0.0) }
  fire.supplied = fire.pieces[0].sections.sum(Section.mass_with_cover)
  fire
}

fn center_at(cell: CellIndex) -> Point { center_of(cell % columns, cell / columns) }

// The body is the shape that the stack rests on, which is worked out apart from the surfaces.
test "charcoal takes its oxygen from the cells along its outline, and from no others" {
  start = charred(each(:log, :round, :kindling), each(0.0, 0.6, 1.57, 3.5, -2.0))
  (body, was) = (start.pieces[0].body(), start.air.cells)
  var used = Set<Int>()
  for tick in 0..40 {
    var fire = copy start
    radiance = fire.radiance(tick)
    weather = Weather { draft: Draft(), radiance, tick, seconds: tick_seconds }
    heating.expose(edit fire.pieces[0], edit fire.air, edit fire.bed, weather)
    for cell in 0..cell_count {
      if fire.air.cells[cell].oxygen < was[cell].oxygen { used.add(cell) }
    }
  }

  // A cell's center can be 0.71 from a place in it, and a log's square ends pass its rounded ones.
  for cell in used {
    is_at_an_end = body.pose.to_local(center_at(cell)).x.abs() > body.length / 2.0 - 2.5
    gap = body.gap_to(Disc { center: center_at(cell), radius: 0.0 })
    expect -0.5 < gap < (if is_at_an_end { 2.0 } else { 1.1 })
  }

  expect F64(used.size) > body.length * 1.5
}

test "a log that has oxygen on one side burns all along that side, and not on the other" {
  (angle, aired) = each((0.0, Side.upper), (0.6, Side.lower), (2.5, Side.upper))
  var fire = charred(:log, angle)
  was = copy fire.pieces[0]
  for cell in 0..cell_count {
    is_above = was.pose.to_local(center_at(cell)).y < 0.0
    if is_above != (aired == :upper) { fire.air.cells[cell].oxygen = 0 }
  }

  fire.burn(Draft(), 7, tick_seconds)
  for at, section in fire.pieces[0].sections {
    for side in Side.all {
      expect (section.half(side).charcoal < was.sections[at].half(side).charcoal) == (side == aired)
    }
  }
}

// An empty grate over an even bed of ash, which is this many grams in each of its 64 columns.
// There's no ash without gas, so as much of that has gone up the flue.
pub fn with_bed(grams: Int) -> Fire {
  var bed = Bed()
  for column in 1..columns - 1 { bed.add(F64(column), grams * 1_000_000) }
  Fire { bed, air: with_escaped(grams * 64_000_000), supplied: grams * 128_000_000 }
}

pub fn with_load(load: Mass) -> Fire { Fire { load, air: with_escaped(load), supplied: load * 2 } }

// One new stick on the grate, which is at this heat all through.
pub fn with_stick_at(heat: F64) -> Fire {
  var fire = Fire()
  fire.lay(:kindling, Pose { at: point(33.0, 44.0) })
  for edit section in fire.pieces[0].sections {
    section.upper.heat = heat
    section.lower.heat = heat
  }

  fire
}

// The same fire, with this much flame.
pub fn with_flames(flames: F64, take fire: Fire) -> Fire {
  Fire { ..fire, air: flaming(flames, fire.air) }
}

// The same fire, with this percentage of the room's oxygen in every cell.
pub fn in_air_of(percent: Int, take fire: Fire) -> Fire {
  for edit cell in fire.air.cells { cell.oxygen = gas.fresh_oxygen * percent / 100 }
  fire
}

test "the shovel takes the ash at its blade, until it holds 30 g" {
  var fire = with_bed(2)
  fire.dig(point(20.5, 51.0))
  expect fire.load == 10_000_000 and fire.bed.heaps[18..23].sum() == 0
  for x in 21..40 { fire.dig(point(F64(x), 51.0)) }
  expect fire.load == 30_000_000 and fire.bed.heaps[18..33].sum() == 0
  expect fire.bed.heaps[33] == 2_000_000
}

test "the shovel takes nothing over the ash, on the hearthstone or beside the firebox" {
  var fire = with_bed(1)
  fire.dig(each(point(33.0, 30.0), point(33.0, 48.0), point(33.0, 58.0), point(-4.0, 52.0)))
  expect fire.load == 0
}

test "a tipped load lands evenly on a third of the grate's width, even beside a wall" {
  (x, first) = each((33.5, 25), (2.2, 1), (63.8, 48))
  var fire = with_load(17_000_000)
  fire.tip(shovel.fall_from(point(x, 20.0)))
  expect fire.load == 0 and fire.bed.heaps[first..first + 17].all(heap => heap == 1_000_000)
}
