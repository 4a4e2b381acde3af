// Flames and smoke. The simulation says where gas is burning, a cell at a time. Here that burning
// lights up fine streaks of soot, which the draft carries for an instant as they fade.
import gpu
import graphics as g
import shading {
  Quad, Rgb, Rgba, Vec2, exp, noise, rgb, rgba, saturate, smoothstep, sqrt, vec2, vec3,
}
import ../firebox
import ../gas { fresh_oxygen }
import ../hearth { Hearth }
import ./patterns { grid_size, roughness }
import ./stage { Stage, room_light }

const texels_a_cell = 6

pub const quad = Quad {
  center: grid_size / 2,
  across: vec2(grid_size.x / 2, 0),
  down: vec2(0, grid_size.y / 2),
}

// The air as two small textures. `motion` has its velocity, its flame and its heat. `gases` has its
// fuel gas, smoke, steam and oxygen, each as a share of a fresh cell's oxygen.
pub data AirMaps { motion: g.Texture, gases: g.Texture }

data Texel { motion: Rgba, gases: Rgba }

pub fn map_air(edit frame: g.Frame, hearth: Hearth) -> AirMaps {
  texels = gpu.Buffer.of(List.filled_by(firebox.cell_count, at => texel_of(hearth, at)))
  maps = frame.render_to_textures(
    firebox.columns,
    firebox.rows,
    [:rgba16_float, :rgba16_float],
    (edit pass) => {
      pass.fill_with_output(:replace, pixel => {
        texel = texels.items()[pixel.row() * firebox.columns + pixel.column()]
        g.Output { color: texel.motion, second: texel.gases }
      })
    },
  )

  AirMaps { motion: maps[0], gases: maps[1] }
}

fn texel_of(hearth: Hearth, at: firebox.CellIndex) -> Texel {
  air = hearth.fire.air
  cell = air.cells[at]
  velocity = if firebox.is_inside(at) { hearth.draft.velocity(at) } else { firebox.point(0.0, 0.0) }
  Texel {
    motion: rgba(F32(velocity.x), F32(velocity.y), F32(air.flames[at]), F32(cell.heat)),
    gases: rgba(F32(cell.gas.fuel), F32(cell.gas.smoke), F32(cell.gas.steam), F32(cell.oxygen))
      / fresh_oxygen,
  }
}

// Moves the fine detail on from the last frame's. Its channels are glowing soot, smoke, and the
// streaks that the smoke is drawn out into.
pub fn advance(edit frame: g.Frame, maps: AirMaps, time: F32, seconds: F32) -> g.Texture {
  (width, height) = (firebox.columns * texels_a_cell, firebox.rows * texels_a_cell)
  frame.render_to_persistent_texture(1, width, height, (edit pass, before) => {
    pass.fill_with_alpha(
      :replace,
      pixel => detail_at(pixel.uv * grid_size, maps, before, time, seconds),
    )
  })
}

fn detail_at(at: Vec2, maps: AirMaps, before: g.Texture, time: F32, seconds: F32) -> Rgba {
  motion = maps.motion.sample(at / grid_size)
  hot = smoothstep(60, 600, motion.a)
  swirl = eddies(at, time)
  velocity = motion.rg() * 0.8 + vec2(0, -26 * hot) + swirl * (3 + hot * 13)
  was = before.sample((at - velocity * seconds) / grid_size)

  // Soot forms in patches, and the draft draws each patch out into a tongue.
  flame = maps.motion.sample((at + swirl * 0.25) / grid_size).b
  patches = noise(vec2(at.x * 0.4, at.y * 0.14 + time * 1.7)) * 0.55
    + noise(vec2(at.x * 1.3 + time, at.y * 0.22 + time * 4)) * 0.45
  lit = sqrt(flame / (1 + flame * 0.5)) * smoothstep(0.03, 0.25, flame)
    * smoothstep(0.33, 0.7, patches)
  fading = 2 + smoothstep(0.6, 0.3, patches) * 5 + smoothstep(26, 2, at.y) * 7
  soot = max(was.r * exp(-seconds * fading) + (lit * 10 - 1.1) * seconds, 0)

  gases = maps.gases.sample(at / grid_size)
  haze = (gases.r * 0.9 + gases.g * 0.12 + gases.b * 0.7) * smoothstep(520, 220, motion.a)
  streaks = smoothstep(0.3, 0.7, roughness(vec2(at.x * 0.22, at.y * 0.16 + time * 0.9)))
  rgba(
    soot,
    shading.mix(was.g, haze, saturate(seconds * 5)),
    shading.mix(was.b, streaks, saturate(seconds * 1.6)),
    1,
  )
}

// Small eddies that rise with the flames. They follow the contours of a noise, so they don't bunch.
fn eddies(at: Vec2, time: F32) -> Vec2 {
  place = vec2(at.x * 0.24, at.y * 0.2 + time * 5.5)
  here = noise(place)
  vec2(noise(place + vec2(0, 0.2)) - here, here - noise(place + vec2(0.2, 0))) * 5
}

// The light of the flames, which runs from red at their edges to pale yellow where they're thick.
// A flame is a hollow sheet, so it has a brighter rim where that's seen edge on.
pub fn light_of(soot: F32) -> Rgb {
  rim = exp(-((soot - 0.36) * 10).powi(2)) * 0.13
  level = soot * 0.75 + rim
  rgb(1.5 + level * 2.2, 0.07 + level * 0.85, 0.004 + level * level * 0.16)
    * (smoothstep(0, 0.16, soot) * (0.05 + level))
}

// What's in front of the wood: the thickest flames, and smoke that's lit by the fire below it.
pub fn veil_at(stage: Stage, detail: Rgba, at: Vec2) -> Rgba {
  thickness = min(detail.g, 1.3) * (0.1 + detail.b * detail.b * 2.2)
    * smoothstep(grid_size.y, grid_size.y - 6, at.y)
  facing = vec3(0, 0, 1)
  color = rgb(0.34, 0.33, 0.32) * (stage.firelight_on(at, facing, 1) * 0.4 + room_light(facing))
  cover = 0.5 * (1 - exp(-thickness))
  (color * cover + light_of(max(detail.r - 0.3, 0)) * 0.6).with_alpha(cover)
}
