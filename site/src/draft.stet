// How the air moves. Hot air rises and leaves by the flue, and since air can't be squeezed, that
// pulls room air in at the foot of each wall and through whatever gaps it can find.
import ./body { Body, Disc }
import ./firebox { CellIndex, Column, Point, Row, cell_at, cell_count, columns, index, point, rows }

const vent_rows = 20
const flue_from = 12
const flue_to = columns - flue_from
pub const top_speed = 75.0

// A chimney draws a little even when it's cold.
const chimney_pull = 1.5
const drag = 12.0
const pressure_rounds = 12

type Field = List<F64> where it.size == cell_count

// Speeds are in cells a second. `across` is the speed through each cell's left side, and `down`
// through its top. `open_across` and `open_down` say how open those sides are, from 0.0 to 1.0.
pub type Draft {
  pub readonly damper: F64 = 1.0,
  across: Field = zeros(),
  down: Field = zeros(),
  open_across: Field = zeros(),
  open_down: Field = zeros(),
  pressure: Field = zeros(),
}

fn zeros() -> Field { List.filled(cell_count, 0.0) }

pub fn Draft.new() -> Draft {
  var draft = Draft {}
  for y in 1..rows - 1 {
    for x in 1..columns - 1 {
      if x > 1 { draft.open_across[index(x, y)] = 1.0 }
      if y > 1 { draft.open_down[index(x, y)] = 1.0 }
    }
  }

  for x in 0..columns { draft.pressure[index(x, 0)] = -chimney_pull }
  draft.set_damper(1.0)
  draft
}

// The damper works both the flue and the vents, from shut at 0.0 to open at 1.0.
pub fn Draft.set_damper(edit self, opening: F64) {
  @damper = opening
  @narrow(1.0)
}

// Leaves this share of the opening that the damper gives. If only the vents were narrowed, air
// would come down the flue instead.
pub fn Draft.narrow(edit self, share: F64) {
  openness = @damper.powi(4) * 0.9 * share
  for x in flue_from..flue_to { @open_down[index(x, 1)] = openness }
  for y in rows - 1 - vent_rows..rows - 1 {
    @open_across[index(1, y)] = openness
    @open_across[index(columns - 1, y)] = openness
  }
}

// The velocity at the center of a cell of the firebox.
pub fn Draft.velocity(self, cell: CellIndex) -> Point {
  point((@across[cell] + @across[cell + 1]) / 2.0, (@down[cell] + @down[cell + columns]) / 2.0)
}

// Where the air in a cell will be after some time, or where it came from if that's negative. It
// can only cross the edge of the firebox as fast as air is passing there.
pub fn Draft.trace(self, x: Column, y: Row, seconds: F64) -> firebox.Patch {
  goal = firebox.center_of(x, y) + @velocity(index(x, y)) * seconds
  least_x = 1.5 + min(@across[index(1, y)] * seconds, 0.0)
  most_x = firebox.right - 0.5 + max(@across[index(columns - 1, y)] * seconds, 0.0)
  least_y = 1.5 + min(@down[index(x, 1)] * seconds, 0.0)
  firebox.patch_at(
    min(max(goal.x, least_x), most_x),
    min(max(goal.y, least_y), firebox.floor - 0.5),
  )
}

pub fn Draft.push(edit self, cell: CellIndex, change: Point) {
  @across[cell] += change.x
  @down[cell] += change.y
}

// Takes a share of a cell's speed away, from 0.0 to 1.0.
fn Draft.slow(edit self, cell: CellIndex, share: F64) {
  @across[cell] *= 1.0 - share
  @down[cell] *= 1.0 - share
}

// The air carries its own motion along with it, and loses some to the back wall.
pub fn Draft.coast(edit self, seconds: F64) {
  kept = 1.0 - seconds * 0.9
  var across = zeros(), down = zeros()
  for y in 1..rows - 1 {
    for x in 1..columns {
      cell = index(x, y)
      from = firebox.center_of(x, y) - @velocity(cell) * seconds
      patch = firebox.patch_at(from.x.clamp(1.5, firebox.right + 0.5), max(from.y, 1.5))
      across[cell] = patch.blend(other => @across[other]).clamp(-top_speed, top_speed) * kept
      down[cell] = patch.blend(other => @down[other]).clamp(-top_speed, top_speed) * kept
    }
  }

  (@across, @down) = (across, down)
}

// Corrects the speeds so that as much air enters each cell as leaves it.
pub fn Draft.balance(edit self) {
  for cell in 0..cell_count {
    @across[cell] *= @open_across[cell]
    @down[cell] *= @open_down[cell]
  }

  for _ in 0..pressure_rounds { @relax_pressure() }

  for cell in columns..cell_count {
    @across[cell] -= (@pressure[cell] - @pressure[cell - 1]) * @open_across[cell]
    @down[cell] -= (@pressure[cell] - @pressure[cell - columns]) * @open_down[cell]
  }
}

// Each round starts from the last step's pressure and overshoots a little, so a few are enough. The
// air is left slightly springy, and takes a second or two to settle after a sudden change.
fn Draft.relax_pressure(edit self) {
  for y in 1..rows - 1 {
    for cell in y * columns + 1..(y + 1) * columns - 1 {
      outflow = @across[cell + 1] - @across[cell] + @down[cell + columns] - @down[cell]
      (left, right) = (@open_across[cell], @open_across[cell + 1])
      (above, below) = (@open_down[cell], @open_down[cell + columns])
      around = left * @pressure[cell - 1]
        + right * @pressure[cell + 1]
        + above * @pressure[cell - columns]
        + below * @pressure[cell + columns]
      balanced = (around - outflow) / (left + right + above + below)
      @pressure[cell] += (balanced - @pressure[cell]) * 1.8
    }
  }
}

// Air can pass in front of a body and behind it, but much more slowly than through a gap.
pub fn Draft.obstruct(edit self, bodies: [Body], seconds: F64) {
  for body in bodies {
    for disc in body.discs() { @slow_within(disc, drag * seconds) }
  }
}

fn Draft.slow_within(edit self, disc: Disc, share: F64) {
  (low, high) = (cell_at(disc.center - disc.radius), cell_at(disc.center + disc.radius))
  for y in low / columns..=high / columns {
    for x in low % columns..=high % columns {
      depth = disc.radius + 0.3 - (firebox.center_of(x, y) - disc.center).length()
      @slow(index(x, y), depth.clamp(0.0, 1.0) * share)
    }
  }
}
