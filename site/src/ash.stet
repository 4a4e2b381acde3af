// The bed of ash on the floor of the firebox.
import ./firebox { columns }
import ./gas { Mass }

// However much ash there is, it packs down enough to stay under the grate.
const deepest = 6.5
const half_deep_mass = 3_500_000.0

// A heap slides when it's this much deeper than the one beside it.
const steepest = 0.22

pub type Bed { pub readonly heaps: List<Mass> where it.size == columns }

pub fn Bed.new() -> Bed {
  claim result.mass() == 0

  Bed { heaps: List.filled(columns, 0) }
}

pub spec fn Bed.mass(self) -> Int { @heaps.sum() }

pub fn Bed.add(edit self, x: F64, mass: Mass) {
  claim @mass() == old @mass() + mass

  @heaps[x.to_int_clamped(1, columns - 2)] += mass
}

pub fn Bed.depths(self) -> List<F64> { @heaps.map(depth_of) }

fn depth_of(mass: Mass) -> F64 { deepest * F64(mass) / (F64(mass) + half_deep_mass) }

pub fn Bed.slump(edit self) {
  claim @mass() == old @mass()

  for left in 1..columns - 2 {
    slope = depth_of(@heaps[left]) - depth_of(@heaps[left + 1])
    if slope > steepest { @slide(left, left + 1) }
    if slope < -steepest { @slide(left + 1, left) }
  }
}

fn Bed.slide(edit self, from: firebox.Column, to: firebox.Column) {
  claim @mass() == old @mass()

  sliding = max(@heaps[from] - @heaps[to], 0) / 16
  @heaps[from] -= sliding
  @heaps[to] += sliding
}
