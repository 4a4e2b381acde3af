// The fireplace itself: a brick firebox in a stone wall, under an arch and an oak beam.
import shading {
  Rgb, Vec2, Vec3, abs, exp, floor, fract, mix, noise, rgb, saturate, sign, smoothstep, sqrt, vec2,
  vec3,
}
import ../firebox
import ./patterns { roughness, scatter, tile_at }

const middle = F32(firebox.middle)
const half_width: F32 = 32.5

// The floor is seen from a little above, so it runs from the opening up to the back wall.
const floor_front: F32 = 56
const floor_back: F32 = 48.5
const back_scale: F32 = 0.72
const horizon = floor_front - (floor_front - floor_back) / (1 - back_scale)

const arch_center = vec2(middle, 100)
const arch_radius: F32 = 96
const arch_depth: F32 = 6

// A place on a wall or floor. `firelit` and `daylit` are how much of each light reaches it.
pub data Finish { color: Rgb, normal: Vec3, firelit: F32, daylit: F32 }

pub fn finish_at(at: Vec2) -> Finish {
  if outside_opening(at) < 0 { return inside(at) }
  if at.y > floor_front { return hearthstone(at) }
  if -9.5 < at.y < -3.2 and abs(at.x - middle) < 45 { return beam(at) }
  stones(at)
}

// A block in a wall whose courses are 1.0 high. `edge` is the distance from its mortar.
fn block_at(at: Vec2, length: F32) -> patterns.Tile {
  course = floor(at.y)
  along = at.x / length + course * 0.5 + scatter(vec2(course, 3)).x * 0.2
  offset = vec2((0.5 - fract(along)) * length, 0.5 - fract(at.y))
  (to_end, to_bed) = (length / 2 - abs(offset.x), 0.5 - abs(offset.y))
  patterns.Tile {
    edge: min(to_end, to_bed),
    inward: if to_end < to_bed { vec2(sign(offset.x), 0) } else { vec2(0, sign(offset.y)) },
    shade: scatter(vec2(floor(along), course) + 40).x,
  }
}

// The slope of a rough face whose edges are worn away over `bevel`.
fn relief(tile: patterns.Tile, at: Vec2, bevel: F32) -> Vec2 {
  here = roughness(at)
  bumps = vec2(here - roughness(at + vec2(0.12, 0)), here - roughness(at + vec2(0, 0.12)))
  bumps * 2.6 - tile.inward * (smoothstep(bevel, 0, tile.edge) * 0.9)
}

// ## Inside the firebox

fn inside(at: Vec2) -> Finish {
  // How near to the opening the wall or floor that's seen here is, from back_scale to 1.0.
  by_side = abs(at.x - middle) / half_width
  by_floor = (at.y - horizon) / (floor_front - horizon)
  scale = max(back_scale, max(by_side, by_floor))
  flat = vec2(at.x - middle, at.y - horizon) / scale
  depth = (1 / scale - 1) * 62
  corner = 0.45 + 0.55 * smoothstep(0, 0.07, abs(max(by_side, by_floor) - back_scale))
  if scale == by_floor {
    return bricks(at, vec2(flat.x, depth * 0.8), vec3(0, -0.9, 0.44), corner * 0.8)
  }

  if scale == by_side {
    return bricks(at, vec2(depth, flat.y), vec3(sign(middle - at.x) * 0.8, 0, 0.6), corner * 0.5)
  }

  bricks(at, flat, vec3(0, 0, 1), corner)
}

fn bricks(at: Vec2, on_wall: Vec2, normal: Vec3, shade: F32) -> Finish {
  grit = roughness(on_wall * 1.3)
  brick = block_at(on_wall / 4.3 + (grit - 0.5) * 0.07, 2.9)
  clay = rgb(0.24, 0.085, 0.045).mix(rgb(0.3, 0.17, 0.1), brick.shade)
    * (0.45 + fract(brick.shade * 9) * 0.4 + grit * 0.5)
  color = (rgb(0.11, 0.095, 0.08) * grit).mix(clay, smoothstep(0.04, 0.08, brick.edge))

  // Years of smoke have blackened the middle of the wall, and more widely toward the flue.
  plume = exp(-((at.x - middle) / (31 - at.y * 0.1)).powi(4))
  soot = saturate(
    plume * (0.89 + roughness(on_wall * vec2(0.22, 0.07)) * 0.17) + smoothstep(22, 2, at.y) * 0.35
  )
  bumpy = (normal + Vec3.of(relief(brick, on_wall * 0.9, 0.16) * 0.6, 0)).normalize_or_zero()
  sooty = color.mix(color * 0.015 + rgb(0.004, 0.004, 0.005) * (0.3 + grit), soot)
  Finish { color: sooty * shade, normal: bumpy, firelit: 1, daylit: 1.25 }
}

// ## The room

// How far outside the opening a place is.
pub fn outside_opening(at: Vec2) -> F32 {
  max(
    max(abs(at.x - middle) - half_width, (at - arch_center).length() - arch_radius),
    at.y - floor_front,
  )
}

fn stone_at(at: Vec2) -> patterns.Tile {
  offset = at - arch_center
  rise = offset.length() - arch_radius
  turn = offset.x.atan2(-offset.y) * arch_radius
  if 0 < rise < arch_depth and abs(turn) < 38.25 {
    across = 0.5 - fract(turn / 5.1 + 0.5)
    (to_side, to_end) = ((0.5 - abs(across)) * 5.1, min(rise, arch_depth - rise))
    inward = if to_side < to_end {
      vec2(sign(across), 0)
    } else {
      vec2(0, sign(rise - arch_depth / 2))
    }

    return patterns.Tile {
      edge: min(to_side, to_end),
      inward,
      shade: scatter(vec2(floor(turn / 5.1 + 0.5), 7)).x,
    }
  }

  stone = tile_at(at / vec2(11, 6) + 20, 0.8)
  to_arch = max(abs(rise - arch_depth / 2) - arch_depth / 2, abs(turn) - 38.25)
  patterns.Tile { ..stone, edge: min(stone.edge * 7, min(to_arch, outside_opening(at) + 0.3)) }
}

fn stones(at: Vec2) -> Finish {
  grit = roughness(at * 0.7)
  stone = stone_at(at)
  tint = rgb(0.2, 0.19, 0.19).mix(rgb(0.3, 0.23, 0.16), stone.shade)
    * (0.4 + fract(stone.shade * 7) * 0.4 + grit * 0.5)
  color = tint * mix(0.22, 1, smoothstep(0.1, 0.5, stone.edge + (grit - 0.5) * 0.5))
  normal = Vec3.of(relief(stone, at * 0.45, 1.2) * 0.7, 1).normalize_or_zero()

  // The fire is behind this wall, so its light only comes off the floor and round the edge.
  rim = exp(-outside_opening(at) * 1.6) * 1.4
  under_beam =
    smoothstep(0, -3.2, at.y) * smoothstep(-9.5, -9, at.y) * smoothstep(46, 44, abs(at.x - middle))
  Finish { color: color * (1 - under_beam * 0.7), normal, firelit: 0.4 + rim, daylit: 0.46 }
}

fn beam(at: Vec2) -> Finish {
  grain = roughness(vec2(at.x * 0.05, at.y * 1.6 + noise(at * 0.12) * 2.5))
  normal =
    vec3(0, smoothstep(-4.4, -3.2, at.y) - smoothstep(-8.6, -9.5, at.y), 0.7).normalize_or_zero()
  color = rgb(0.05, 0.022, 0.01).mix(rgb(0.2, 0.1, 0.045), grain)
  Finish { color, normal, firelit: 0.7, daylit: 0.5 }
}

// Flagstones, with the firelight fanning out over them.
fn hearthstone(at: Vec2) -> Finish {
  scale = (at.y - horizon) / (floor_front - horizon)
  on_floor = vec2((at.x - middle) / scale, (1 - 1 / scale) * 62)
  flag = block_at(on_floor / 11 + vec2(20.75, 0), 1.5)
  grit = roughness(on_floor * 0.6)
  color = rgb(0.17, 0.155, 0.15)
    * ((0.5 + flag.shade * 0.3 + grit * 0.5) * mix(0.25, 1, smoothstep(0.005, 0.03, flag.edge)))
  normal =
    (vec3(0, -0.85, 0.5) + Vec3.of(relief(flag, on_floor * 0.5, 0.05) * 0.4, 0)).normalize_or_zero()
  spill = smoothstep(0, 2 + on_floor.y * 0.7, half_width + on_floor.y * 0.9 - abs(on_floor.x))
  Finish { color, normal, firelit: 0.15 + spill * 0.75, daylit: 0.3 }
}
