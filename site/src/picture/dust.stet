// Falling ash. Each grain's place is worked out from how long ago it was spilled.
import gpu
import graphics as g
import shading { Quad, Vec2, random, saturate, smoothstep, vec2, vec3 }
import ../shovel { Spill, spill_seconds }
import ./grate
import ./stage { Stage }

const gravity: F32 = 150

data Grain { at: Vec2, radius: F32, opacity: F32 }

pub fn draw(edit pass: g.RenderPass, stage: Stage, spills: [Spill]) {
  var grains = List<Grain>()
  for spill in spills {
    for k in 0..4 + spill.mass / 125_000 {
      if grain_of(spill, k) is some(grain) { grains.push(grain) }
    }
  }

  if grains.is_empty() { return }
  pass.draw_quads(
    gpu.Buffer.of(grains),
    :alpha,
    grain => Quad.square(grain.at, grain.radius),
    (pixel, grain) => {
      at = pixel.position_2d()
      grate.lit_ash(stage, at, vec3(0, -0.5, 0.87), 0.9)
        .with_alpha(smoothstep(grain.radius, 0, (at - grain.at).length()) * grain.opacity)
    },
  )
}

// The grains slide off one after another. Every fourth is a puff of dust, which is large and faint.
fn grain_of(spill: Spill, k: Int) -> Grain? {
  seed = k * 3 + (spill.from.x * 1000.0).to_int_clamped(0, 100_000)
  (side, delay, size) = (random(seed) * 2 - 1, random(seed + 1) * 0.35, random(seed + 2))
  seconds = F32(spill.seconds) - delay
  from = spill.from.to_f32()
  fallen = gravity / 2 * seconds * seconds
  if seconds < 0 or from.y + fallen > F32(spill.to) + 1 { return none }

  landing = F32(spill.middle) + side * F32(spill.reach)
  x = shading.mix(from.x + side * 2.5, landing, saturate(seconds * 3))
  fading = saturate(F32(spill_seconds - spill.seconds) * 4)
  (radius, opacity): (F32, F32) = if k % 4 == 0 { (1.2 + size, 0.3) } else { (0.2 + size * 0.3, 1) }
  Grain { at: vec2(x, from.y + fallen), radius, opacity: opacity * fading }
}
