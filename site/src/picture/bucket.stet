// The ash bucket, seen from a little above. Places are measured from the middle of its rim.
import shading {
  Quad, Rgba, Vec2, abs, exp, mix, noise, rgb, saturate, smoothstep, sqrt, vec2, vec3,
}
import ../shovel
import ./grate
import ./patterns { roughness }
import ./stage { Stage, room_light }

const rim: Vec2 = shovel.bucket_rim.to_f32()
const radius = F32(shovel.bucket_radius) - 0.2
const height = F32(shovel.bucket_height) - 1.2

// How tall a circle looks, for its width.
const tilt: F32 = 0.4

pub const quad = Quad { center: rim + vec2(0, 3.5), across: vec2(5.5, 0), down: vec2(0, 5.5) }

// From 0.0 toward 1.0. The ash packs down, so it never comes over the rim.
pub fn fullness_of(mass: Int) -> F32 { F32(F64(mass) / (F64(mass) + 100_000_000.0)) }

// About how far a place is outside a level circle, whose center is at the origin.
fn outside_circle(at: Vec2, size: F32) -> F32 {
  stretched = vec2(at.x, at.y / tilt)
  slope = vec2(at.x, at.y / (tilt * tilt)).length() / max(stretched.length(), 0.001)
  (stretched.length() - size) / max(slope, 1)
}

pub fn color_at(stage: Stage, fullness: F32, at: Vec2) -> Rgba {
  local = at - rim
  width = radius * mix(1, 0.78, saturate(local.y / height))
  across = shading.clamp(local.x / width, -1, 1)
  front = sqrt(max(1 - across * across, 0))
  mouth = outside_circle(local, radius)

  // `down` follows the curve of the front, so that the hoops and the foot do.
  down = local.y - front * width * tilt
  side = max(abs(local.x) - width, max(-local.y, down - height))
  handle = abs((local / vec2(radius + 0.1, 4.6)).length() - 1) * 4 - 0.13 + max(0.3 - local.y, 0)
  cover = stage.coverage(min(min(side, mouth - 0.2), handle))
  shadow = smoothstep(1.2, -0.6, outside_circle(local - vec2(0.4, height), radius * 0.85)) * 0.6

  hoops = exp(-((down - 1.3) * 5).powi(2)) + exp(-((down - height + 0.9) * 5).powi(2))
  normal = vec3(across * 0.9, 0.1 - hoops * 0.6, front + 0.1).normalize_or_zero()
  tin = rgb(0.3, 0.29, 0.27) * (0.55 + roughness(local * vec2(1.2, 0.5)) * 0.6)
  outer = tin * (stage.firelight_on(at, normal, 0.1) * 0.8 + room_light(normal) * 0.9)
  edge = tin * stage.light_on(at, vec3(0, -0.8, 0.6)) * 1.3
  inner = tin * stage.light_on(at, vec3(-across * 0.8, 0, 0.6)) * 0.1

  lumps = roughness(local * vec2(0.9, 1.6))
  heap = outside_circle(local - vec2(0, 2.8 * (1 - fullness)), radius) + (lumps - 0.5) * 0.7
  ash = grate.lit_ash(stage, at, vec3(0, -0.7, 0.7), 0.4 + lumps * 0.5 + noise(local * 5) * 0.2)
  within = inner.mix(ash, stage.coverage(heap) * saturate(fullness * 30))

  color = outer
    .mix(outer * 0.2, stage.coverage(handle))
    .mix(edge, stage.coverage(mouth - 0.2))
    .mix(within, stage.coverage(mouth + 0.12))
  opacity = cover + shadow * (1 - cover)
  (color * (cover / max(opacity, 0.001))).with_alpha(opacity)
}
