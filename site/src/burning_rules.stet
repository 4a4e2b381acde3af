// What one tick of burning may do to the wood and the air. None of this runs: Fire.burn claims it.
// The numbers are spelled out, so that changing a constant can't change a rule unnoticed.
import ./air { Cells, smoke_in }
import ./firebox { CellIndex, Point, cell_at, cell_count }
import ./fuel { Fuel }
import ./gas { Cell }
import ./heating { surface_of }
import ./piece { Piece, Section, Side }

// ## Where wood meets air

// Floats are only proved about within limits. No wood in the woodpile comes near these.
pub spec fn fits_a_fireplace(piece: Piece, at: Int, side: Side) -> Bool {
  require 0 <= at < piece.sections.size

  section = piece.sections[at]
  piece.sections.size <= 100
    and -100.0 <= section.bend <= 100.0
    and 0.0 <= section.thickness(section.half(side)) <= 100.0
}

// A place in the piece's coordinates is 0.3 of a cell off the face of one half of a section. That
// face is flat and two cells long, unless the piece is a single round lump.
pub spec fn is_on_face(place: Point, piece: Piece, at: Int, side: Side) -> Bool {
  require 0 <= at < piece.sections.size

  section = piece.sections[at]
  reach = section.thickness(section.half(side)) + 0.3
  middle = F64(2 * at + 1 - piece.sections.size)
  out = if side == :upper { section.bend - place.y } else { place.y - section.bend }
  if piece.sections.size == 1 {
    is_on_half_circle(place.x, out, reach)
  } else {
    (place.x - middle).abs() <= 1.001 and (out - reach).abs() <= 0.001
  }
}

pub spec fn is_on_half_circle(along: F64, out: F64, radius: F64) -> Bool {
  out >= -0.001 and (along * along + out * out - radius * radius).abs() <= 0.001
}

// The cell that half of a section touches at a tick.
pub spec fn cell_touching(piece: Piece, at: Int, side: Side, tick: Int) -> CellIndex {
  opaque

  require 0 <= at < piece.sections.size

  cell_at(surface_of(piece, piece.pose.axis(), at, side, tick).at)
}

// ## The wood
// `was` and `cells` are the wood and the air as the tick began.

spec fn could_burn(half: Fuel, cell: Cell) -> Bool { half.heat >= 300.0 and cell.oxygen > 0 }

// Charring leaves 24% of the wood as charcoal, so any other amount, or any new ash, is burning.
spec fn has_burned(half: Fuel, was: Fuel) -> Bool {
  half.charcoal != was.charcoal + (was.wood - half.wood) * 24 / 100 or half.ash > was.ash
}

// Any wood that it has lost was both dry and hot.
spec fn has_dried_first(half: Fuel, was: Fuel) -> Bool {
  half.wood == was.wood or (half.wood < was.wood and half.water == 0 and was.heat >= 250.0)
}

pub spec fn half_obeys(half: Fuel, was: Fuel, cell: Cell) -> Bool {
  has_dried_first(half, was) and (could_burn(was, cell) or not has_burned(half, was))
}

// A break is judged against `dry_wood_when_new`, so that has to stay as it is. No draft moves a
// cover, and the wood under one gives off no fuel gas.
pub spec fn section_obeys(section: Section, was: Piece, at: Int, cells: Cells, tick: Int) -> Bool {
  require 0 <= at < was.sections.size

  before = was.sections[at]
  section.dry_wood_when_new == before.dry_wood_when_new
    and section.cover == before.cover
    and (before.cover == 0
      or (section.upper.wood == before.upper.wood and section.lower.wood == before.lower.wood))
    and half_obeys(section.upper, before.upper, cells[cell_touching(was, at, :upper, tick)])
    and half_obeys(section.lower, before.lower, cells[cell_touching(was, at, :lower, tick)])
}

pub spec fn piece_obeys(piece: Piece, was: Piece, cells: Cells, tick: Int) -> Bool {
  piece.sections.size == was.sections.size
    and every at in 0..was.sections.size { section_obeys(piece.sections[at], was, at, cells, tick) }
}

// Only its heat may have changed.
pub spec fn has_same_matter(section: Section, was: Section) -> Bool {
  section.dry_wood_when_new == was.dry_wood_when_new
    and section.cover == was.cover
    and masses_of(section.upper) == masses_of(was.upper)
    and masses_of(section.lower) == masses_of(was.lower)
}

spec fn masses_of(half: Fuel) -> (Int, Int, Int, Int) {
  (half.water, half.wood, half.charcoal, half.ash)
}

// ## The air

// Some half of the piece is hot enough to burn, and touches a cell that has oxygen.
pub spec fn could_glow(piece: Piece, cells: Cells, tick: Int) -> Bool {
  any at in 0..piece.sections.size {
    could_burn(piece.sections[at].upper, cells[cell_touching(piece, at, :upper, tick)])
      or could_burn(piece.sections[at].lower, cells[cell_touching(piece, at, :lower, tick)])
  }
}

// Some half of the piece touches the cell, and is hot enough to light the gas there.
spec fn could_light(piece: Piece, cell: Int, tick: Int) -> Bool {
  any at in 0..piece.sections.size {
    (piece.sections[at].upper.heat >= 340.0 and cell_touching(piece, at, :upper, tick) == cell)
      or (piece.sections[at].lower.heat >= 340.0 and cell_touching(piece, at, :lower, tick) == cell)
  }
}

// The cell is hot enough to light gas, or else some wood that touches it is.
pub spec fn is_hot(cell: CellIndex, cells: Cells, pieces: [Piece], tick: Int) -> Bool {
  cells[cell].heat >= 340.0 or any piece in pieces { could_light(piece, cell, tick) }
}

pub spec fn could_flame(cell: CellIndex, cells: Cells, pieces: [Piece], tick: Int) -> Bool {
  cells[cell].oxygen > 0 and is_hot(cell, cells, pieces, tick)
}

// A piece gives the air no oxygen, makes it hot only with its own heat, and makes smoke only by
// burning.
pub spec fn air_obeys(cells: Cells, was: Cells, piece: Piece, tick: Int) -> Bool {
  (every cell in 0..cell_count { cells[cell].oxygen <= was[cell].oxygen })
    and (every cell in 0..cell_count {
      if cells[cell].heat >= 340.0 { was[cell].heat >= 340.0 or could_light(piece, cell, tick) }
    })
    and (cells.sum(smoke_in) == was.sum(smoke_in) or could_glow(piece, was, tick))
}
