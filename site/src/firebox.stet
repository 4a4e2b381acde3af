// The firebox, as a grid of cells. A cell is the unit of length, and is a little over a centimeter.
// x runs right and y runs down. The outermost cells stand for the room and the chimney.
import shading
import vectors

pub const columns = 66
pub const rows = 54
pub const cell_count = columns * rows

pub const left = 1.0
pub const right = 65.0
pub const middle = 33.0
pub const top = 1.0
pub const floor = 53.0

pub type Point = vectors.Vec2<F64>
pub type Column = Int where 0 <= it < columns
pub type Row = Int where 0 <= it < rows
pub type CellIndex = Int where 0 <= it < cell_count

pub fn point(x: F64, y: F64) -> Point { Point { x, y } }

pub fn index(x: Column, y: Row) -> CellIndex { y * columns + x }

// The cell of the firebox that's nearest to a point.
pub fn cell_at(at: Point) -> CellIndex {
  spec x = F64(result % columns)
  spec y = F64(result / columns)

  claim is_inside(result)
  claim if left <= at.x < right { x <= at.x < x + 1.0 }
  claim if top <= at.y < floor { y <= at.y < y + 1.0 }
  claim (if at.x < left { x == left }) and (if at.x >= right { x == right - 1.0 })
  claim (if at.y < top { y == top }) and (if at.y >= floor { y == floor - 1.0 })

  index(at.x.to_int_clamped(1, columns - 2), at.y.to_int_clamped(1, rows - 2))
}

pub fn is_inside(cell: CellIndex) -> Bool {
  columns <= cell < cell_count - columns and 0 < cell % columns < columns - 1
}

pub fn center_of(x: Column, y: Row) -> Point { point(F64(x) + 0.5, F64(y) + 0.5) }

// The four cells whose centers surround a point. `first` is the upper left one, and `across` and
// `down` say how far the point is toward the others, from 0.0 to 1.0.
pub data Patch { first: Int where 0 <= it < cell_count - columns - 1, across: F64, down: F64 }

pub fn patch_at(x: F64, y: F64) -> Patch {
  column = (x - 0.5).to_int_clamped(0, columns - 2)
  row = (y - 0.5).to_int_clamped(0, rows - 2)
  Patch {
    first: row * columns + column,
    across: (x - 0.5 - F64(column)).clamp(0.0, 1.0),
    down: (y - 0.5 - F64(row)).clamp(0.0, 1.0),
  }
}

// Blends what `value` gives for the four cells.
pub inline fn Patch.blend(self, value: fn(CellIndex) -> F64) -> F64 {
  above = mix(value(@first), value(@first + 1), @across)
  below = mix(value(@first + columns), value(@first + columns + 1), @across)
  mix(above, below, @down)
}

pub fn mix(a: F64, b: F64, share: F64) -> F64 { a + (b - a) * share }

// Goes evenly from 0.0 to 1.0 as `value` goes from `from` to `to`.
pub fn ramp(from: F64, to: F64, value: F64) -> F64 {
  ((value - from) / (to - from)).clamp(0.0, 1.0)
}

// Smooth noise from -1.0 to 1.0, whose bumps are about 1.0 apart.
pub fn wobble(x: F64, y: F64) -> F64 {
  F64(shading.noise(shading.vec2(F32(x), F32(y)))) * 2.0 - 1.0
}
