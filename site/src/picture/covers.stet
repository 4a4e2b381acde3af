// The ash that lies on banked embers. Each covered section has a mound, and they run together into
// a heap because their lumps and cracks are all cut from one pattern.
import gpu
import graphics as g
import shading { Quad, Rgba, Vec2, noise, saturate, smoothstep, vec2, vec3 }
import ../piece { Piece }
import ./grate
import ./patterns { incandescence, roughness, tile_at }
import ./stage { Stage }

// `size` is half of its width and height, and `heat` is that of the charcoal under it.
data Mound { center: Vec2, size: Vec2, heat: F32 }

pub fn draw(edit pass: g.RenderPass, stage: Stage, pieces: [Piece]) {
  var mounds = List<Mound>()
  for piece in pieces {
    for at, section in piece.sections {
      if not section.is_covered() { continue }
      radius = F32(section.knot().radius)
      halves = [section.upper, section.lower].filter(half => half.charcoal > 0)
      mounds.push(Mound {
        center: piece.middle_of(at).to_f32(),
        size: vec2(radius + 2.6, radius + 1.3),
        heat: F32(halves.map(half => half.heat).max() else 0.0),
      })
    }
  }

  if mounds.is_empty() { return }

  // Each lower mound is in front of those above it, as on the face of a heap.
  mounds.sort_by(mound => (mound.center.y * 100).to_int_clamped())
  pass.draw_quads(
    gpu.Buffer.of(mounds),
    :alpha,
    mound => Quad.rectangle(mound.center, mound.size * 3, 0),
    (pixel, mound) => mound.color_at(stage, pixel.position_2d()),
  )
}

fn Mound.color_at(self, stage: Stage, at: Vec2) -> Rgba? {
  // It's wider toward its foot.
  offset = (at - @center) / @size
  local = vec2(offset.x / (1 + shading.clamp(offset.y, -1, 1) * 0.3), offset.y)
  lumps = roughness(at * vec2(0.5, 1))
  out = local.length() + (0.5 - lumps) * 0.4
  if out > 1 { return none }

  bump = lumps - roughness(at * vec2(0.5, 1) + vec2(0, 0.2))
  normal = vec3(local.x * 0.25, local.y * 0.35 + bump * 2.5 - 0.4, 0.8).normalize_or_zero()
  plate = tile_at(at * 0.42 + lumps * 0.5, 0.9)
  opening = smoothstep(0.35, 0.6, noise(at * 0.45 + 11)) * smoothstep(0.9, 0.6, out)
  shade = (0.42 + lumps * 0.45 + noise(at * 5) * 0.2)
    * (1 - smoothstep(0.2, 0.03, plate.edge) * opening * 0.8)
  breath = 0.7 + noise(at * 0.3 + stage.time * 0.3) * 0.6
  glow = incandescence(470 + saturate((@heat - 300) / 500) * 90) * smoothstep(270, 330, @heat)
  crack = smoothstep(0.08, 0.01, plate.edge) * opening
  grate.lit_ash(stage, at, normal, shade)
    .mix(glow * breath, crack)
    .with_alpha(smoothstep(1, 0.8, out))
}
