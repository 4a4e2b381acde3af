// The iron grate, and the ash under it.
import shading {
  Quad, Rgb, Rgba, Vec2, Vec3, abs, mix, noise, rgb, saturate, smoothstep, sqrt, vec2, vec3,
}
import ../contacts
import ../firebox
import ./patterns { distance_to_line, roughness }
import ./stage { Stage, room_light }

const middle = F32(firebox.middle)
const bar_y = F32(contacts.grate_y)
const floor_y = F32(firebox.floor)

// Both are inside this part of the picture.
pub const quad = Quad { center: vec2(middle, 46.5), across: vec2(32, 0), down: vec2(0, 9.5) }

// Wrought iron, for a shape whose edge is `distance` away and slopes by `slope`.
pub fn iron(stage: Stage, at: Vec2, distance: F32, slope: Vec2) -> Rgba {
  normal = Vec3.of(slope * smoothstep(-0.6, 0, distance), 0.55).normalize_or_zero()
  color = rgb(0.022, 0.021, 0.023) * (0.5 + noise(at * 2.5))
  light = stage.firelight_on(at, normal, 0.05) * 1.6
    + stage.light_on(at, normal) * 0.3
    + room_light(normal) * 2.6
  (color * light).with_alpha(stage.coverage(distance))
}

pub fn color_at(stage: Stage, at: Vec2) -> Rgba? {
  distance = distance_to_grate(at)
  if distance > stage.pixel { return none }
  nearby = vec2(distance_to_grate(at + vec2(0.05, 0)), distance_to_grate(at + vec2(0, 0.05)))
  iron(stage, at, distance, (nearby - distance) / 0.05)
}

// The two halves mirror each other. The bars stand on a rail, which turns up into a horn.
fn distance_to_grate(place: Vec2) -> F32 {
  at = vec2(abs(place.x - middle), place.y - bar_y)
  bar_x = min(shading.round(at.x / F32(contacts.bar_spacing)), 5) * F32(contacts.bar_spacing)
  bars = distance_to_line(at, vec2(bar_x, 0), vec2(bar_x, 1.4)) - 0.7
  rail = distance_to_line(at, vec2(0, 1.6), vec2(21, 1.6)) - 0.5
  horn = min(
    distance_to_line(at, vec2(21, 1.6), vec2(23.6, -2.2)),
    distance_to_line(at, vec2(23.6, -2.2), vec2(24.8, -5.4)),
  ) - 0.55
  knob = (at - vec2(24.9, -5.6)).length() - 0.95
  leg = min(
    distance_to_line(at, vec2(18.9, 1.8), vec2(20, 6)),
    distance_to_line(at, vec2(20, 6), vec2(22, 9)),
  ) - 0.6
  min(min(bars, rail), min(min(horn, knob), leg))
}

// `depths` is how deep the ash is in each column.
pub fn ash_at(stage: Stage, depths: [F32], at: Vec2) -> Rgba? {
  depth = depth_at(depths, at.x)
  lumps = roughness(at * vec2(0.5, 1))

  // A heap spreads toward the viewer and the back wall as well as upward.
  spread = sqrt(saturate(depth)) * 1.7
  (top, bottom) = (floor_y - depth - spread * 0.5, floor_y + spread)
  inside = min(at.y - top, bottom - at.y) + (lumps - 0.62) * 1.2
  if inside < -0.5 or depth < 0.01 { return none }

  slope = depth_at(depths, at.x - 1.5) - depth_at(depths, at.x + 1.5)
  bump = lumps - roughness(at * vec2(0.5, 1) + vec2(0, 0.2))
  height = saturate((bottom - at.y) / (bottom - top))
  normal = vec3(slope * 0.6, bump * 2.5 - height * 1.1, 0.7).normalize_or_zero()
  shade = (0.45 + lumps * 0.4 + noise(at * 5) * 0.2) * (0.45 + height * 0.65)
  lit_ash(stage, at, normal, shade)
    .with_alpha(smoothstep(-0.5, 0.6, inside) * saturate(depth * 2.5))
}

// Ash, wherever it is. `shade` is 1.0 where it's palest.
pub fn lit_ash(stage: Stage, at: Vec2, normal: Vec3, shade: F32) -> Rgb {
  rgb(0.5, 0.5, 0.48) * shade
    * (stage.firelight_on(at, normal, 0.3) * 0.7 + room_light(normal) * rgb(1.3, 1.2, 0.98))
}

fn depth_at(depths: [F32], x: F32) -> F32 {
  column = (x - 0.5).to_int_clamped(0, firebox.columns - 2)
  mix(depths[column], depths[column + 1], saturate(x - 0.5 - F32(column)))
}
