// The bed of ash on the floor of the firebox.
import ./firebox { Column, columns, mix }
import ./gas { Mass }

// However much ash there is, it packs down enough to stay under the grate.
const deepest = 6.5
const half_deep_mass = 3_500_000.0

// A heap slides when it's this much deeper than the one beside it.
const steepest = 0.22

// The side of a dent stands this much steeper at first, and crumbles over a minute or so.
const cut_steepness = 1.0
const crumbling = 0.0005

// A bed is only in the way once it has more than this.
const harmless_mass = 150_000_000

// It chokes the grate from the first of these, until it's under the second.
const choking_mass = 250_000_000
const cleared_mass = 200_000_000

// However deep it gets, it lets this share of the air through, which is enough to burn down on.
const narrowest = 0.22

// `cuts` is how much steeper each heap's sides can stand, for having been dug.
pub type Bed {
  pub readonly heaps: List<Mass> where it.size == columns,
  pub readonly is_choking: Bool = false,
  total: Int = 0,
  cuts: List<F64> where it.size == columns = List.filled(columns, 0.0),
}
  claim @total == @heaps.sum()
  claim (if @total >= 250_000_000 { @is_choking }) and (if @total < 200_000_000 { not @is_choking })

pub fn Bed.new() -> Bed {
  claim result.mass() == 0

  Bed { heaps: List.filled(columns, 0) }
}

pub spec fn Bed.mass(self) -> Int { @heaps.sum() }

pub fn Bed.add(edit self, x: F64, mass: Mass) {
  claim @mass() == old @mass() + mass
  claim @is_choking == (old @is_choking or @mass() >= 250_000_000)

  @heaps[column_at(x)] += mass
  @total += mass
  if @total >= choking_mass { @is_choking = true }
}

fn column_at(x: F64) -> Column { x.to_int_clamped(1, columns - 2) }

// Takes up to `most` of the ash in a column, and returns how much.
pub fn Bed.dig(edit self, column: Column, most: Mass) -> Mass {
  claim result == min(most, (old @heaps)[column]) and @mass() == old @mass() - result
  claim @is_choking == (old @is_choking and @mass() >= 200_000_000)

  dug = min(most, @heaps[column])
  @heaps[column] -= dug
  @total -= dug
  if @total < cleared_mass { @is_choking = false }
  if dug > 0 { @cuts[column] = cut_steepness }
  dug
}

// Shares loose ash evenly among the columns that are within `reach` of a place.
pub fn Bed.scatter(edit self, x: F64, reach: F64, mass: Mass) {
  claim @mass() == old @mass() + mass

  if mass == 0 { return }
  (first, last) = (column_at(x - reach), column_at(x + reach))
  var left = mass
  for column in first..last {
    invariant @mass() + left == old @mass() + mass

    share = left / (last + 1 - column)
    @add(F64(column), share)
    left -= share
  }

  @add(F64(last), left)
  for column in first..=last { @cuts[column] = 0.0 }
}

// How far it's in the way. That's 0.0 while it's harmless, and 1.0 when it first chokes the grate.
fn Bed.excess(self) -> F64 {
  F64(max(@total - harmless_mass, 0)) / F64(choking_mass - harmless_mass)
}

// The share of the way for the air that it leaves open. At 250 g it's like a damper at 70%.
pub fn Bed.airway(self) -> F64 { mix(1.0, narrowest, 1.0 - (-4.0 * @excess().powi(2)).exp()) }

// A bed that's in the way is piled up toward the bars.
pub fn Bed.depth(self, column: Column) -> F64 {
  mix(depth_of(@heaps[column]), depth_of(@heaps[column] * 2), min(@excess(), 1.0))
}

pub fn Bed.depths(self) -> List<F64> { List.filled_by(columns, column => @depth(column)) }

fn depth_of(mass: Int) -> F64 { deepest * F64(mass) / (F64(mass) + half_deep_mass) }

pub fn Bed.slump(edit self) {
  claim @mass() == old @mass() and @is_choking == old @is_choking

  for left in 1..columns - 2 {
    slope = depth_of(@heaps[left]) - depth_of(@heaps[left + 1])
    limit = steepest + max(@cuts[left], @cuts[left + 1])
    if slope > limit { @slide(left, left + 1) }
    if slope < -limit { @slide(left + 1, left) }
  }

  for edit cut in @cuts { cut = max(cut - crumbling, 0.0) }
}

fn Bed.slide(edit self, from: Column, to: Column) {
  claim @mass() == old @mass()

  sliding = max(@heaps[from] - @heaps[to], 0) / 16
  @heaps[from] -= sliding
  @heaps[to] += sliding
}
