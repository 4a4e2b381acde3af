// How the fire is doing, in a few words.
import ./fire { Fire }
import ./fuel { glowing_heat }
import ./gas { Cell }

pub table Mood | words: Str {
  empty        | "The grate is empty. Lay some kindling, with logs over it."
  cold         | "The wood is cold. Put a match to the kindling."
  smothered    | "It's smothered. Work the bellows, or open the damper."
  glowing      | "The embers are glowing. They'd light new wood."
  burning      | "It's burning gently."
  blazing      | "It's blazing."
  spent        | "It has burned down to ash."
}

pub fn Mood.of(fire: Fire) -> Mood {
  if fire.pieces.is_empty() {
    return if fire.supplied == 0 { :empty } else { :spent }
  }

  flames = fire.air.flames.sum()
  if flames > 400.0 { return :blazing }
  is_stale = fire.air.cells.sum(Cell.freshness) < F64(fire.air.cells.size) * 0.3
  is_alight = fire.pieces.any(piece => {
    piece.sections.any(section => max(section.upper.heat, section.lower.heat) >= glowing_heat)
  })

  if is_alight and is_stale { return :smothered }
  if flames > 15.0 { :burning } else if is_alight { :glowing } else { :cold }
}
