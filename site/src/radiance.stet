// Radiant heat. A surface loses heat by glowing, and gets some back from the hot surfaces and
// flames around it. That's why logs burn best close together.
import ./firebox { CellIndex, cell_count, columns, rows }
import ./gas { room_heat }

// The share of a glow that reaches on from one cell to the next.
const reach = 0.78

// How much of any view is taken up by the cold room.
const room_in_view = 0.06

// How brightly a surface glows, where 1.0 is at about 730 degrees.
pub fn glow_of(heat: F64) -> F64 {
  kelvins = (heat + 273.0) / 1000.0
  kelvins * kelvins * kelvins * kelvins
}

pub type Radiance { glow: List<F64>, area: List<F64> }

pub fn Radiance.of_flames(flames: [F64]) -> Radiance {
  Radiance { glow: flames.map(flame => flame * 0.11), area: List.filled(cell_count, 0.0) }
}

pub fn Radiance.add_surface(edit self, cell: CellIndex, area: F64, heat: F64) {
  @glow[cell] += glow_of(heat) * area
  @area[cell] += area
}

// Call this once all the surfaces have been added.
pub fn Radiance.spread(edit self) {
  blur(edit @glow)
  blur(edit @area)
}

// The mean glow of all that can be seen from a cell. It's a mean so that embers can't heat each
// other beyond their own temperature, however many there are.
pub fn Radiance.seen_from(self, cell: CellIndex) -> F64 {
  (@glow[cell] + glow_of(room_heat) * room_in_view) / (@area[cell] + room_in_view)
}

fn blur(edit field: [F64]) {
  for y in 0..rows {
    smear(edit field, y * columns, 1, columns)
    smear(edit field, y * columns + columns - 1, -1, columns)
  }

  for x in 0..columns {
    smear(edit field, x, columns, rows)
    smear(edit field, cell_count - columns + x, -columns, rows)
  }
}

fn smear(edit field: [F64], start: Int, stride: Int, count: Int) {
  var carried = 0.0, at = start
  for _ in 0..count {
    carried = carried * reach + field[at] * (1.0 - reach)
    field[at] = carried
    at += stride
  }
}
