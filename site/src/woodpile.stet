// The wood that there is to burn. No two pieces are quite alike.
import shading
import ./body { Pose }
import ./firebox { point, wobble }
import ./piece { Cut, Piece, Section }

// `dampness` is the mass of the water in it, as a share of the wood's.
pub table Wood | cut: Cut | sections: Int | radius: F64 | dampness: F64 {
  log          | :log     | 18            | 2.9         | 0.18
  round        | :round   | 1             | 3.5         | 0.18
  kindling     | :stick   | 8             | 0.55        | 0.03
}

// A new piece, whose id decides its shape.
pub fn fetch(wood: Wood, id: Int, pose: Pose, laid_at: Int? = none) -> Piece {
  girth = 0.88 + F64(shading.random(id)) * 0.24
  (shape, crookedness) = (F64(id % 1000) * 7.3, if wood == :round { 0.0 } else { 0.55 })
  sections = List.filled_by(wood.sections, k => {
    lumps = wobble(F64(k) * 0.33, shape) * 0.13 + wobble(F64(k) * 0.9, shape + 2.0) * 0.04
    bend = wobble(F64(k) * 0.22, shape + 4.0) * crookedness
    Section(wood.cut, wood.radius * girth * (1.0 + lumps), bend, wood.dampness)
  })

  Piece(id, wood.cut, sections, pose, laid_at)
}
