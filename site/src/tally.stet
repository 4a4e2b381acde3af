// Where the wood's mass is now.
import ./fire { Fire }
import ./gas { Cell }
import ./piece { Section }

// The water that's still in the wood counts as wood, and steam counts as gas.
pub data Tally { wood: Int = 0, charcoal: Int = 0, ash: Int = 0, gas: Int = 0 }

pub fn Tally.total(self) -> Int { @wood + @charcoal + @ash + @gas }

// What each name stands for. These, Fire.wood and Fire.ash share nothing with the code that adds up
// the figures.
spec fn all_charcoal(fire: Fire) -> Int {
  fire.pieces.sum(piece => {
    piece.sections.sum(section => section.upper.charcoal + section.lower.charcoal)
  })
}

spec fn all_gas(fire: Fire) -> Int {
  fire.air.escaped + fire.air.cells.sum(cell => cell.gas.steam + cell.gas.fuel + cell.gas.smoke)
}

pub fn Tally.of(fire: Fire) -> Tally {
  claim result.wood + result.charcoal + result.ash + result.gas == fire.supplied
  claim result.wood == fire.wood() and result.charcoal == all_charcoal(fire)
  claim result.ash == fire.ash() and result.gas == all_gas(fire)

  Tally {
    wood: fire.pieces.sum(piece => piece.sections.sum(wood_in)),
    charcoal: fire.pieces.sum(piece => piece.sections.sum(charcoal_in)),
    ash: fire.pieces.sum(piece => piece.sections.sum(ash_in))
      + fire.bed.heaps.sum()
      + fire.load
      + fire.bucket,
    gas: fire.air.cells.sum(Cell.mass) + fire.air.escaped,
  }
}

pub fn wood_in(section: Section) -> Int {
  section.upper.wood + section.upper.water + section.lower.wood + section.lower.water
}

fn charcoal_in(section: Section) -> Int { section.upper.charcoal + section.lower.charcoal }

fn ash_in(section: Section) -> Int { section.upper.ash + section.lower.ash + section.cover }

// A tally as it's shown, with the mass of all the wood that was laid. `bucket` is part of `ash`.
pub data Grams { wood: Int, charcoal: Int, ash: Int, bucket: Int, gas: Int, laid: Int }

const gram = 1_000_000

// A figure is out by less than a gram, so it's 0 when there's nothing.
spec fn shows(grams: Int, micrograms: Int) -> Bool {
  grams >= 0 and (grams * 1_000_000 - micrograms).abs() < 1_000_000
}

// Wood and Ash are each rounded down, so they never move against their masses. Charcoal takes up
// the odd part of a gram of wood, and Gas all that's left, so that the figures still add up.
pub fn Grams.of(fire: Fire) -> Grams {
  claim result.wood + result.charcoal + result.ash + result.gas == result.laid
  claim result.laid == fire.supplied / 1_000_000
  claim shows(result.wood, fire.wood()) and shows(result.charcoal, all_charcoal(fire))
  claim shows(result.ash, fire.ash())
  claim result.gas >= 0 and -1_000_000 < result.gas * 1_000_000 - all_gas(fire) < 2_000_000
  claim if all_gas(fire) == 0 { result.gas == 0 }
  claim result.bucket == fire.bucket / 1_000_000 and result.bucket <= result.ash

  tally = Tally.of(fire)
  wood = tally.wood / gram
  unburned = (tally.wood + tally.charcoal) / gram
  ash = tally.ash / gram
  Grams {
    wood,
    charcoal: unburned - wood,
    ash,
    bucket: fire.bucket / gram,
    gas: tally.total() / gram - unburned - ash,
    laid: fire.supplied / gram,
  }
}

// The ledger's Ash and Wood only move the way that their masses do.
pub proof fn follows_the_masses(was: Fire, now: Fire) {
  claim if now.ash() >= was.ash() { Grams.of(now).ash >= Grams.of(was).ash }
  claim if now.wood() <= was.wood() { Grams.of(now).wood <= Grams.of(was).wood }
}
