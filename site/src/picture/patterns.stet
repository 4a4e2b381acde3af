// Small formulas that several shaders share.
import shading { Rgb, Vec2, fract, floor, noise, rgb, saturate, vec2 }
import ../firebox

pub const grid_size: Vec2 = vec2(F32(firebox.columns), F32(firebox.rows))

// Two numbers from 0.0 to 1.0 that look random, and are the same for the same whole numbers.
pub fn scatter(at: Vec2) -> Vec2 {
  a = (vec2(at.x, at.y) * vec2(0.1031, 0.0973)).map(fract)
  b = a + a.dot(vec2(a.y, a.x) + 33.33)
  vec2((b.x + b.y) * b.x, (b.x + b.y * 2) * b.y).map(fract)
}

// Noise at three scales, from 0.0 to 1.0. Turning each one hides the grid that it's made on.
pub fn roughness(at: Vec2) -> F32 {
  noise(at) * 0.55
    + noise(at.rotate(vec2(1.9, 1.1))) * 0.3
    + noise(at.rotate(vec2(2.6, -4.3))) * 0.15
}

// A place in a crazy paving whose tiles are about 1.0 across. `edge` is how far it is from a crack,
// `inward` points away from that crack, and `shade` is different for each tile.
pub data Tile { edge: F32, inward: Vec2, shade: F32 }

pub fn tile_at(at: Vec2, disorder: F32) -> Tile {
  home = at.map(floor)
  var nearest = vec2(9, 9), second = vec2(9, 9), shade: F32 = 0
  for k in 0..9 {
    cell = home + vec2(F32(k % 3 - 1), F32(k / 3 - 1))
    chance = scatter(cell)
    offset = cell + 0.5 + (chance - 0.5) * disorder - at
    if offset.length_squared() < nearest.length_squared() {
      (second, nearest, shade) = (nearest, offset, fract(chance.x * 7 + chance.y * 13))
    } else if offset.length_squared() < second.length_squared() {
      second = offset
    }
  }

  inward = (nearest - second).normalize_or_zero()
  Tile { edge: (nearest + second).dot(inward) * -0.5, inward, shade }
}

// The distance from a point to the line between two others.
pub fn distance_to_line(at: Vec2, from: Vec2, to: Vec2) -> F32 {
  along = saturate((at - from).dot(to - from) / max((to - from).length_squared(), 0.0001))
  (at - from.mix(to, along)).length()
}

// The light that something gives off at this temperature: none, then dull red, orange and yellow.
pub fn incandescence(heat: F32) -> Rgb {
  level = max(heat - 200, 0) / 700
  rgb(2.6 * level.powi(3), 0.42 * level.powi(5) + 0.04 * level.powi(3), 0.03 * level.powi(8))
}
