// The bed of ash on the floor of the firebox.
import ./firebox { Column, columns }
import ./gas { Mass }

// However much ash there is, it packs down enough to stay under the grate.
const deepest = 6.5
const half_deep_mass = 3_500_000.0

// A heap slides when it's this much deeper than the one beside it.
const steepest = 0.22

// The side of a dent stands this much steeper at first, and crumbles over a minute or so.
const cut_steepness = 1.0
const crumbling = 0.0005

// `cuts` is how much steeper each heap's sides can stand, for having been dug.
pub type Bed {
  pub readonly heaps: List<Mass> where it.size == columns,
  cuts: List<F64> where it.size == columns = List.filled(columns, 0.0),
}

pub fn Bed.new() -> Bed {
  claim result.mass() == 0

  Bed { heaps: List.filled(columns, 0) }
}

pub spec fn Bed.mass(self) -> Int { @heaps.sum() }

pub fn Bed.add(edit self, x: F64, mass: Mass) {
  claim @mass() == old @mass() + mass

  @heaps[column_at(x)] += mass
}

fn column_at(x: F64) -> Column { x.to_int_clamped(1, columns - 2) }

// Takes up to `most` of the ash in a column, and returns how much.
pub fn Bed.dig(edit self, column: Column, most: Mass) -> Mass {
  claim result == min(most, (old @heaps)[column]) and @mass() == old @mass() - result

  dug = min(most, @heaps[column])
  @heaps[column] -= dug
  if dug > 0 { @cuts[column] = cut_steepness }
  dug
}

// Shares loose ash evenly among the columns that are within `reach` of a place.
pub fn Bed.scatter(edit self, x: F64, reach: F64, mass: Mass) {
  claim @mass() == old @mass() + mass

  if mass == 0 { return }
  (first, last) = (column_at(x - reach), column_at(x + reach))
  var left = mass
  for column in first..last {
    invariant @mass() + left == old @mass() + mass

    share = left / (last + 1 - column)
    @add(F64(column), share)
    left -= share
  }

  @add(F64(last), left)
  for column in first..=last { @cuts[column] = 0.0 }
}

pub fn Bed.depth(self, column: Column) -> F64 { depth_of(@heaps[column]) }

pub fn Bed.depths(self) -> List<F64> { @heaps.map(depth_of) }

fn depth_of(mass: Mass) -> F64 { deepest * F64(mass) / (F64(mass) + half_deep_mass) }

pub fn Bed.slump(edit self) {
  claim @mass() == old @mass()

  for left in 1..columns - 2 {
    slope = depth_of(@heaps[left]) - depth_of(@heaps[left + 1])
    limit = steepest + max(@cuts[left], @cuts[left + 1])
    if slope > limit { @slide(left, left + 1) }
    if slope < -limit { @slide(left + 1, left) }
  }

  for edit cut in @cuts { cut = max(cut - crumbling, 0.0) }
}

fn Bed.slide(edit self, from: Column, to: Column) {
  claim @mass() == old @mass()

  sliding = max(@heaps[from] - @heaps[to], 0) / 16
  @heaps[from] -= sliding
  @heaps[to] += sliding
}
