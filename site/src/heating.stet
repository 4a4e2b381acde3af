// How fast wood warms, dries, chars and burns. This module only proposes the amounts, and
// fuel.stet decides what's allowed. Rates are for a second, and for a unit of surface.
import shading
import ./air { Air }
import ./ash { Bed }
import ./burning_rules { air_obeys, cell_touching, half_obeys, piece_obeys, section_obeys }
import ./draft { Draft, top_speed }
import ./firebox { CellIndex, Point, cell_at, point, ramp }
import ./fuel { Fuel }
import ./gas { Cell, Mass }
import ./piece { Cut, Piece, Section, Side, section_length }
import ./radiance { Radiance, glow_of }

// The fastest that each change goes, in micrograms.
const drying_rate = 330_000.0
const charring_rate = 160_000.0
const burning_rate = 20_000.0

// The degrees that each microgram takes from a thin stick, or gives to it.
const drying_cost = 0.0005
const charring_cost = 0.0003
const burning_gain = 0.018

// The gas that streams out of hot wood shields it from cold air, so it cools slower than it warms.
const warming = 0.45
const cooling = 0.16
const radiation = 130.0

// Under a cover, charcoal burns at this share of its usual rate.
const air_under_cover = 0.05

// Where half of a section meets the air. `outward` points away from the wood.
pub data Surface { at: Point, outward: Point, area: F64 }

// In the firebox's coordinates. `axis` is the pose's, which callers work out once for each piece.
pub fn surface_of(piece: Piece, axis: Point, at: Int, side: Side, tick: Int) -> Surface {
  proved require 0 <= at < piece.sections.size and identical(axis, piece.pose.axis())
  claim identical(result.at, piece.pose.to_world(local_surface(piece, at, side, tick).at))

  local = local_surface(piece, at, side, tick)
  Surface {
    at: piece.pose.at + local.at.rotate(axis),
    outward: local.outward.rotate(axis),
    area: local.area,
  }
}

// In the piece's own coordinates. A half covers more than one cell, so it uses a different part of
// itself at each tick.
fn local_surface(piece: Piece, at: Int, side: Side, tick: Int) -> Surface {
  proved require 0 <= at < piece.sections.size
  claim if burning_rules.fits_a_fireplace(piece, at, side) {
    burning_rules.is_on_face(result.at, piece, at, side)
  }

  section = piece.sections[at]
  reach = section.thickness(section.half(side)) + 0.3
  shift = F64(shading.random(tick % 9973 * 64 + at + piece.id % 97 * 7)) * 2.0 - 1.0
  sign = if side == :upper { -1.0 } else { 1.0 }
  area = area_of(piece.cut, section)
  if piece.sections.size == 1 { return around_lump(section.bend, reach, shift, sign, area) }
  Surface {
    at: point(piece.along(at) + shift, section.bend + sign * reach),
    outward: point(0.0, sign),
    area,
  }
}

// The surface of each half of a section.
fn area_of(cut: Cut, section: Section) -> F64 {
  if cut == :round { section.radius * 1.7 } else { section_length }
}

// A piece of one section is round, so each half's surface is a half circle.
fn around_lump(bend: F64, reach: F64, shift: F64, sign: F64, area: F64) -> Surface {
  proved require -1.0 <= shift <= 1.0 and (sign == -1.0 or sign == 1.0)
  spec out = if sign == -1.0 { bend - result.at.y } else { result.at.y - bend }

  claim if -100.0 <= bend <= 100.0 and 0.0 <= reach <= 101.0 {
    burning_rules.is_on_half_circle(result.at.x, out, reach)
  }

  outward = point(shift, sign * (1.0 - shift * shift).sqrt())
  Surface { at: point(outward.x * reach, bend + outward.y * reach), outward, area }
}

// All that acts on the wood in one tick, besides the air in its own cells.
pub data Weather { draft: read Draft, radiance: read Radiance, tick: Int, seconds: F64 }

// What one half of a section is exposed to. `bulk` is how slow it is to warm, and `coat` is how
// much of it is coated in its own ash.
data Exposure {
  area: F64,
  bulk: F64,
  coat: F64,
  is_covered: Bool,
  wind: F64,
  glow: F64,
  seconds: F64,
}

fn Exposure.amount(self, rate: F64) -> Mass {
  (rate * @area * @seconds).to_int_clamped(0, 1_000_000_000)
}

// Gives a piece one tick in the fire.
pub fn expose(edit piece: Piece, edit air: Air, edit bed: Bed, weather: Weather) {
  claim piece.mass_with_cover() + air.mass() + bed.mass()
    == old piece.mass_with_cover() + old air.mass() + old bed.mass()
  claim piece.ash() + bed.mass() >= old piece.ash() + old bed.mass()
  claim piece.ash() + bed.mass() - air.mass() <= old piece.ash() + old bed.mass() - old air.mass()
  claim piece.wood() <= old piece.wood()
  claim piece_obeys(piece, old piece, old air.cells, weather.tick)
  claim air_obeys(air.cells, old air.cells, old piece, weather.tick)

  axis = piece.pose.axis()
  for at in 0..piece.sections.size {
    invariant piece.mass_with_cover() + air.mass() + bed.mass()
      == old piece.mass_with_cover() + old air.mass() + old bed.mass()
    invariant piece.ash() + bed.mass() >= old piece.ash() + old bed.mass()
    invariant piece.ash() + bed.mass() - air.mass()
      <= old piece.ash() + old bed.mass() - old air.mass()
    invariant piece.wood() <= old piece.wood()
    invariant piece.sections.size == old piece.sections.size
    invariant every later in at..piece.sections.size {
      identical(piece.sections[later], (old piece.sections)[later])
    }

    invariant every done in 0..at {
      section_obeys(piece.sections[done], old piece, done, old air.cells, weather.tick)
    }

    invariant air_obeys(air.cells, old air.cells, old piece, weather.tick)

    upper = surface_of(piece, axis, at, :upper, weather.tick)
    lower = surface_of(piece, axis, at, :lower, weather.tick)
    prove cell_at(upper.at) == cell_touching(old piece, at, :upper, weather.tick)
    prove cell_at(lower.at) == cell_touching(old piece, at, :lower, weather.tick)
    edit section = piece.sections[at]
    above = exposure_of(section, section.upper, upper, weather)
    below = exposure_of(section, section.lower, lower, weather)
    expose_half(edit section.upper, edit air.cells[cell_at(upper.at)], above)
    expose_half(edit section.lower, edit air.cells[cell_at(lower.at)], below)
    bed.add(upper.at.x, section.upper.shed(above.shedding(piece.pose.jolt)))
    bed.add(lower.at.x, section.lower.shed(below.shedding(piece.pose.jolt)))
  }
}

fn exposure_of(section: Section, half: Fuel, surface: Surface, weather: Weather) -> Exposure {
  Exposure {
    area: surface.area,
    bulk: 0.3 + section.thickness(half) * 1.3,
    coat: section.ash_coat(half),
    is_covered: section.is_covered(),
    wind: weather.draft.velocity(cell_at(surface.at + surface.outward)).length(),
    glow: weather.radiance.seen_from(cell_at(surface.at + surface.outward * 2.0)),
    seconds: weather.seconds,
  }
}

// Ash crumbles off slowly by itself, and quickly in a gust or at a knock.
fn Exposure.shedding(self, jolt: F64) -> F64 {
  (0.045 + ramp(35.0, 70.0, @wind) * 0.8 + jolt * 6.0) * @seconds
}

fn expose_half(edit half: Fuel, edit cell: Cell, exposure: Exposure) {
  spec can_burn = old half.heat >= fuel.glowing_heat and old cell.oxygen > 0

  claim half.mass() + cell.mass() == old half.mass() + old cell.mass()
  claim can_burn or (half.ash == old half.ash and cell.gas.smoke == old cell.gas.smoke)
  claim can_burn or half.charcoal >= old half.charcoal
  claim half.ash >= old half.ash and half.wood + half.water <= old half.wood + old half.water
  claim half.ash - old half.ash <= cell.mass() - old cell.mass()
  claim half_obeys(half, old half, old cell) and cell.oxygen <= old cell.oxygen
  claim if cell.heat >= 340.0 { old cell.heat >= 340.0 or old half.heat >= 340.0 }
  claim if exposure.is_covered {
    cell.gas.fuel == old cell.gas.fuel and half.wood == old half.wood
  }

  if exposure.is_covered { return smolder(edit half, edit cell, exposure) }
  dried = half.dry(edit cell, exposure.amount(drying_rate * ramp(100.0, 240.0, half.heat)))
  charred = half.char(edit cell, exposure.amount(charring_rate * gassing(half)))
  burned = half.burn(edit cell, exposure.amount(burning_rate * eagerness(half, cell, exposure)))

  // The hotter that charcoal is, the less completely it burns, and the less heat it gets back.
  gain = F64(burned) * burning_gain * ramp(1100.0, 500.0, half.heat)
  released = (gain - F64(dried) * drying_cost - F64(charred) * charring_cost) / exposure.area
  change = (released + exchange_heat(half.heat, edit cell, exposure)) / exposure.bulk
  half.heat += if change < 0.0 { change * (1.0 - heat_kept_by_crust(half)) } else { change }
}

// Under a cover, heat leaks in or out very slowly, and most slowly once it's dull. Bright embers
// take about a quarter of an hour to fall to 300 degrees.
fn smolder(edit half: Fuel, edit cell: Cell, exposure: Exposure) {
  rate = burning_rate * eagerness(half, cell, exposure) * air_under_cover
  _ = half.burn(edit cell, exposure.amount(rate))
  difference = cell.heat - half.heat
  half.heat += difference * (0.0002 + difference.abs() * 0.0000023) * exposure.seconds
}

// Warms or cools the air that touches a surface, and returns the heat that the surface takes in.
// The air is never left hotter than both of them were.
fn exchange_heat(heat: F64, edit cell: Cell, exposure: Exposure) -> F64 {
  claim cell.gas == old cell.gas and cell.oxygen == old cell.oxygen
  claim if cell.heat >= 340.0 { old cell.heat >= 340.0 or heat >= 340.0 }

  difference = cell.heat - heat
  touch = (0.7 + exposure.wind / 60.0) * exposure.seconds
  (to_wood, to_air) = if difference > 0.0 { (warming, 2.5) } else { (cooling, 8.0) }
  mixed = cell.heat - difference * min(touch * exposure.area * to_air, 0.8)
  cell.heat = min(mixed, max(cell.heat, heat))
  difference * to_wood * touch + (exposure.glow - glow_of(heat)) * radiation * exposure.seconds
}

// How far charcoal has closed over the wood, from 0.0 to 1.0.
fn crust(half: Fuel) -> F64 {
  F64(half.charcoal) / (F64(half.charcoal) + F64(half.wood) * 0.06 + 1.0)
}

// As an ember dulls, its crust holds in most of the heat. So a smothered fire lingers for minutes.
fn heat_kept_by_crust(half: Fuel) -> F64 {
  ramp(0.2, 0.6, crust(half)) * ramp(500.0, 400.0, half.heat) * ramp(260.0, 300.0, half.heat) * 0.94
}

// Wood gives off gas faster when it's hot, and slower as it's used up.
fn gassing(half: Fuel) -> F64 {
  spent = F64(half.charcoal) / (F64(half.charcoal) + F64(half.wood) * 0.3 + 1.0)
  ramp(240.0 + spent * 130.0, 540.0, half.heat) * (1.0 - spent * 0.45)
}

// Charcoal burns faster when it's hot, bare of ash, and fanned with fresh air.
fn eagerness(half: Fuel, cell: Cell, exposure: Exposure) -> F64 {
  crust(half) * ramp(250.0, 500.0, half.heat) * cell.freshness() * fanning(exposure.wind)
    * (1.0 - exposure.coat * 0.5)
}

fn fanning(wind: F64) -> F64 { 0.6 + wind / 32.0 }

// The charcoal that half of a section would burn in this time, in a gale of fresh air.
pub fn most_burned(cut: Cut, section: Section, seconds: F64) -> Mass {
  (burning_rate * fanning(top_speed) * area_of(cut, section) * seconds).to_int_clamped(
    0,
    1_000_000_000,
  )
}

// Heat creeps along the grain, and more slowly through from one side to the other. It doesn't
// cross the edge of a cover, or a bare end would drain the embers under it.
pub fn conduct(edit sections: [Section], seconds: F64) {
  claim sections.sum(Section.mass_with_cover) == old sections.sum(Section.mass_with_cover)
  claim sections.sum(Section.ash) == old sections.sum(Section.ash)
  claim sections.sum(Section.wood) == old sections.sum(Section.wood)
  claim every at, was in old sections { burning_rules.has_same_matter(sections[at], was) }

  for at in 0..sections.size {
    edit section = sections[at]
    depth = section.thickness(section.upper) + section.thickness(section.lower)
    through = (section.lower.heat - section.upper.heat) * seconds * 1.6 / (1.0 + depth * depth)
    section.upper.heat += through
    section.lower.heat -= through
    if at == 0 or sections[at - 1].is_covered() != sections[at].is_covered() { continue }
    above = (sections[at - 1].upper.heat - sections[at].upper.heat) * seconds * 0.25
    below = (sections[at - 1].lower.heat - sections[at].lower.heat) * seconds * 0.25
    warm(edit sections[at], above, below)
    warm(edit sections[at - 1], -above, -below)
  }
}

fn warm(edit section: Section, upper: F64, lower: F64) {
  section.upper.heat += upper
  section.lower.heat += lower
}
