// Where the wood's mass is now.
import ./fire { Fire }
import ./gas { Cell }
import ./piece { Section }

// The water that's still in the wood counts as wood, and steam counts as gas.
pub data Tally { wood: Int = 0, charcoal: Int = 0, ash: Int = 0, gas: Int = 0 }

pub fn Tally.total(self) -> Int { @wood + @charcoal + @ash + @gas }

pub fn Tally.of(fire: Fire) -> Tally {
  claim result.wood + result.charcoal + result.ash + result.gas == fire.supplied

  Tally {
    wood: fire.pieces.sum(piece => piece.sections.sum(wood_in)),
    charcoal: fire.pieces.sum(piece => piece.sections.sum(charcoal_in)),
    ash: fire.pieces.sum(piece => piece.sections.sum(ash_in)) + fire.bed.heaps.sum(),
    gas: fire.air.cells.sum(Cell.mass) + fire.air.escaped,
  }
}

fn wood_in(section: Section) -> Int {
  section.upper.wood + section.upper.water + section.lower.wood + section.lower.water
}

fn charcoal_in(section: Section) -> Int { section.upper.charcoal + section.lower.charcoal }

fn ash_in(section: Section) -> Int { section.upper.ash + section.lower.ash }
