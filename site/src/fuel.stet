// A small part of a log, and the four changes that fire makes to it: it dries, it gives off gas and
// chars, the charcoal burns to ash, and the ash falls away. Other modules choose how fast each one
// goes, but can only change the masses through these methods.
import ./gas { Cell, Mass, room_heat }

pub const boiling_heat = 100.0
pub const charring_heat = 250.0
pub const glowing_heat = 300.0

// Wood leaves this much of its mass as charcoal, and charcoal this much as ash.
pub const charcoal_percent = 24
const ash_percent = 12

pub type Fuel {
  pub readonly water: Mass,
  pub readonly wood: Mass,
  pub readonly charcoal: Mass = 0,
  pub readonly ash: Mass = 0,
  pub heat: F64 = room_heat,
}

pub fn Fuel.new(wood: Mass, water: Mass) -> Fuel { Fuel { water, wood } }

pub fn Fuel.mass(self) -> Int { @water + @wood + @charcoal + @ash }

// The material that can bear a load.
pub fn Fuel.sound(self) -> Int { @wood + @charcoal }

// Its charcoal, if it's at least this hot.
pub fn Fuel.charcoal_at(self, heat: F64) -> Mass {
  if @heat >= heat { @charcoal } else { 0 }
}

// Boils off up to `most` of the water into the cell, and returns how much.
pub fn Fuel.dry(edit self, edit cell: Cell, most: Mass) -> Mass {
  claim result == (if old @heat >= boiling_heat { min(most, old @water) } else { 0 })
  claim @water == old @water - result and cell.gas.steam == old cell.gas.steam + result
  claim @wood == old @wood and @charcoal == old @charcoal and @ash == old @ash
  claim cell.gas.smoke == old cell.gas.smoke and cell.oxygen == old cell.oxygen
  claim @mass() + cell.mass() == old @mass() + old cell.mass()

  if not (@heat >= boiling_heat) { return 0 }
  boiled = min(most, @water)
  @water -= boiled
  cell.gas.steam += boiled
  boiled
}

// Turns up to `most` of the wood into charcoal and fuel gas, and returns how much. This isn't
// burning, so it takes no oxygen, but the water has to have gone first.
pub fn Fuel.char(edit self, edit cell: Cell, most: Mass) -> Mass {
  spec is_ready = old @water == 0 and old @heat >= charring_heat

  claim result == (if is_ready { min(most, old @wood) } else { 0 })
  claim @wood == old @wood - result and @charcoal >= old @charcoal and @ash == old @ash
  claim cell.gas.smoke == old cell.gas.smoke and cell.oxygen == old cell.oxygen
  claim @mass() + cell.mass() == old @mass() + old cell.mass()

  if not (@water == 0 and @heat >= charring_heat) { return 0 }
  charred = min(most, @wood)
  charcoal = charred * charcoal_percent / 100
  @wood -= charred
  @charcoal += charcoal
  cell.gas.fuel += charred - charcoal
  charred
}

// Burns up to `most` of the charcoal with the cell's oxygen, and returns how much.
pub fn Fuel.burn(edit self, edit cell: Cell, most: Mass) -> Mass {
  spec is_hot = old @heat >= glowing_heat

  claim result == (if is_hot { min(most, min(old @charcoal, old cell.oxygen)) } else { 0 })
  claim if not is_hot or old cell.oxygen == 0 { @mass() == old @mass() and @ash == old @ash }
  claim @charcoal == old @charcoal - result and cell.oxygen == old cell.oxygen - result
  claim @wood == old @wood
  claim @mass() + cell.mass() == old @mass() + old cell.mass()

  if not (@heat >= glowing_heat) { return 0 }
  burned = min(most, min(@charcoal, cell.oxygen))
  ash = burned * ash_percent / 100
  @charcoal -= burned
  @ash += ash
  cell.oxygen -= burned
  cell.gas.smoke += burned - ash
  burned
}

// Lets go of a share of the ash, from 0.0 to 1.0, and returns its mass.
pub fn Fuel.shed(edit self, share: F64) -> Mass {
  claim @mass() + result == old @mass() and @sound() == old @sound()

  fallen = gas.share_of(@ash, share)
  @ash -= fallen
  fallen
}
