// The air in the firebox: what it carries, where that goes, and the flames in it.
import ./draft { Draft }
import ./firebox { CellIndex, Patch, cell_count, columns, index, point, rows }
import ./gas { Cell, Gas, Mass, fresh_oxygen, room_heat }

// A flame that uses all of a cell's oxygen heats it by this much.
const flame_heat = 1700.0

// The share of the fuel and oxygen in a hot cell that meet and burn in a second.
const mixing_rate = 11.0

// How fast air speeds up, for each degree that it's hotter than the room.
const lift = 0.34

pub type Cells = List<Cell> where it.size == cell_count

// `escaped` is the gas that has left the firebox. `flames` is how fast each cell is burning, as the
// share of a fresh cell's oxygen that it would use in a second.
pub type Air {
  pub cells: Cells = List.filled(cell_count, Cell {}),
  pub readonly escaped: Mass = 0,
  pub readonly flames: List<F64> where it.size == cell_count = List.filled(cell_count, 0.0),
}

pub fn Air.new() -> Air {
  claim result.mass() == 0

  Air {}
}

// All the gas that the wood has given off, wherever it is now.
pub spec fn Air.mass(self) -> Int { @cells.sum(Cell.mass) + @escaped }

// Only burning makes smoke, so whatever else changes the air claims to add none.
pub spec fn smoke_in(cell: Cell) -> Int { cell.gas.smoke }

// Moves everything along with the draft. Heat and oxygen are fetched from upwind, which is smooth.
// Gas is handed on downwind, so that none can be lost or made.
pub fn Air.drift(edit self, draft: Draft, seconds: F64) {
  claim @mass() == old @mass()
  claim @cells.sum(smoke_in) <= old @cells.sum(smoke_in)

  var next: Cells = List.filled_by(cell_count, at => @fetch_from_upwind(at, draft, seconds))
  for at, cell in @cells {
    invariant next.sum(Cell.mass) == @cells[..at].sum(Cell.mass)

    if cell.mass() == 0 { continue }
    spread(edit next, cell.gas, draft.trace(at % columns, at / columns, seconds))
  }

  @cells = next
  @let_out()
}

// The heat and oxygen that will reach a cell, without any gas.
fn Air.fetch_from_upwind(self, at: CellIndex, draft: Draft, seconds: F64) -> Cell {
  claim result.mass() == 0

  if not firebox.is_inside(at) { return Cell {} }
  upwind = draft.trace(at % columns, at / columns, -seconds)
  Cell {
    oxygen: upwind
      .blend(other => F64(@cells[other].oxygen))
      .round()
      .to_int_clamped(0, fresh_oxygen),
    heat: upwind.blend(other => @cells[other].heat),
  }
}

// Shares some gas among the four cells of a patch.
fn spread(edit cells: Cells, gas: Gas, patch: Patch) {
  claim cells.sum(Cell.mass) == old cells.sum(Cell.mass) + gas.mass()
  claim cells.sum(smoke_in) == old cells.sum(smoke_in) + gas.smoke

  var above = copy gas
  var below = above.take_share(patch.down)
  cells[patch.first + 1].gas.add(above.take_share(patch.across))
  cells[patch.first].gas.add(above)
  cells[patch.first + columns + 1].gas.add(below.take_share(patch.across))
  cells[patch.first + columns].gas.add(below)
}

// Gas that has reached the room or the chimney doesn't come back.
fn Air.let_out(edit self) {
  claim @mass() == old @mass()
  claim @cells.sum(smoke_in) <= old @cells.sum(smoke_in)

  for at in 0..cell_count {
    if firebox.is_inside(at) { continue }
    @escaped += @cells[at].mass()
    @cells[at].gas = Gas {}
  }
}

// A puff of room air makes up a share of a cell's oxygen, and drives out some of its gas.
pub fn Air.freshen(edit self, at: CellIndex, share: F64) {
  claim @mass() == old @mass()
  claim @cells.sum(smoke_in) <= old @cells.sum(smoke_in)

  edit cell = @cells[at]
  cell.oxygen += gas.share_of(max(fresh_oxygen - cell.oxygen, 0), share)
  @escaped += cell.gas.take_share(share * 0.5).mass()
}

spec fn is_ready_to_burn(cell: Cell) -> Bool {
  cell.gas.fuel > 0 and cell.oxygen > 0 and cell.heat >= 340.0
}

// Burns whatever gas has found both heat and oxygen, and lets each cell cool.
pub fn Air.burn(edit self, seconds: F64) {
  claim @mass() == old @mass()
  claim every at in 0..cell_count {
    is_ready_to_burn((old @cells)[at])
      or (@flames[at] == 0.0 and @cells[at].gas == (old @cells)[at].gas)
  }

  claim @cells.sum(smoke_in) == old @cells.sum(smoke_in)
    or any at in 0..cell_count { is_ready_to_burn((old @cells)[at]) }

  for at in 0..cell_count {
    edit cell = @cells[at]
    burned = cell.burn(gas.share_of(min(cell.gas.fuel, cell.oxygen), mixing_rate * seconds))
    used = F64(burned) / F64(fresh_oxygen)
    warmth = cell.heat - room_heat
    cell.heat += used * flame_heat - warmth * (0.3 + warmth * 0.0018) * seconds
    @flames[at] = if burned > 0 { used / seconds } else { 0.0 }
  }
}

// Hot air rises, and is jostled from side to side by eddies that are too small for the grid.
pub fn Air.stir(self, edit draft: Draft, time: F64, seconds: F64) {
  for y in 1..rows - 1 {
    for x in 1..columns - 1 {
      rise = (@cells[index(x, y)].heat - room_heat) * lift * seconds
      if rise < 0.05 { continue }
      eddy = firebox.wobble(F64(x) * 0.16 + time * 0.4, F64(y) * 0.16 + (time % 1000.0) * 3.5)
      draft.push(index(x, y), point(eddy * 1.5, -1.0) * rise)
    }
  }
}
