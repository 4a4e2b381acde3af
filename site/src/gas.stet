// One cell of the air in the firebox, and the rule for when the gas in it burns.

// Every mass is a whole number of micrograms, so that none is lost to rounding. The limit is a
// thousand tonnes, and keeps a mass within a browser's ordinary numbers.
pub type Mass = Int where 0 <= it <= 1_000_000_000_000_000

// Temperatures are in degrees Celsius.
pub const room_heat = 20.0
pub const ignition_heat = 340.0

// Oxygen is measured by the mass of fuel that it can burn. This is what a cell of room air holds.
pub const fresh_oxygen = 26_000

// All that wood gives off. `fuel` can still burn, and `smoke` is what burning leaves.
pub data Gas { steam: Mass = 0, fuel: Mass = 0, smoke: Mass = 0 }

pub fn Gas.mass(self) -> Int { @steam + @fuel + @smoke }

pub fn Gas.add(edit self, other: Gas) {
  @steam += other.steam
  @fuel += other.fuel
  @smoke += other.smoke
}

// Takes away a share of each gas, from 0.0 to 1.0, and returns it.
pub fn Gas.take_share(edit self, share: F64) -> Gas {
  claim @mass() + result.mass() == old @mass()

  taken = Gas {
    steam: share_of(@steam, share),
    fuel: share_of(@fuel, share),
    smoke: share_of(@smoke, share),
  }

  @steam -= taken.steam
  @fuel -= taken.fuel
  @smoke -= taken.smoke
  taken
}

pub fn share_of(mass: Mass, share: F64) -> Mass {
  claim result <= mass

  (F64(mass) * share).to_int_clamped(0, mass)
}

pub data Cell { gas: Gas = Gas {}, oxygen: Mass = fresh_oxygen, heat: F64 = room_heat }

pub fn Cell.mass(self) -> Int { @gas.mass() }

// How much of the room air's oxygen is left, from 0.0 to 1.0.
pub fn Cell.freshness(self) -> F64 { F64(@oxygen) / F64(fresh_oxygen) }

// Burns up to `most` of the fuel gas, and returns how much burned. That's all that a flame is.
pub fn Cell.burn(edit self, most: Mass) -> Mass {
  spec is_hot = old @heat >= ignition_heat

  claim result == (if is_hot { min(most, min(old @gas.fuel, old @oxygen)) } else { 0 })
  claim if not is_hot or old @oxygen == 0 { @gas == old @gas }
  claim @gas.fuel == old @gas.fuel - result and @oxygen == old @oxygen - result
  claim @mass() == old @mass()

  if not (@heat >= ignition_heat) { return 0 }
  burned = min(most, min(@gas.fuel, @oxygen))
  @gas.fuel -= burned
  @gas.smoke += burned
  @oxygen -= burned
  burned
}
