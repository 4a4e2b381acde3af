// How wood looks, from bark through scorch and cracked charcoal to ash.
import gpu
import graphics as g
import shading {
  Quad, Rgb, Rgba, Vec2, Vec3, abs, fract, mix, noise, rgb, saturate, sin, smoothstep, sqrt, vec2,
  vec3,
}
import ../fuel { Fuel }
import ../piece { Cut, Piece, Section }
import ./patterns { incandescence, roughness, tile_at }
import ./stage { Stage, room_light }

// The state of half of a section. `edge` is how far its surface is below the piece's axis, and
// `charred` is the share of its wood that has gone.
data Skin { edge: F32, charred: F32, ash: F32, heat: F32 }
Skin is vector

data Slice { upper: Skin, lower: Skin }
Slice is vector

fn Skin.of(section: Section, half: Fuel, side: F64) -> Skin {
  Skin {
    edge: F32(section.bend + side * max(section.thickness(half), 0.2)),
    charred: F32(1.0 - F64(half.wood) * 2.0 / F64(section.dry_wood_when_new)),
    ash: F32(section.ash_coat(half)),
    heat: F32(section.outer_heat(half)),
  }
}

// A piece, whose slices are `count` of those in a list that all the pieces share.
data Timber {
  center: Vec2,
  axis: Vec2,
  half_size: Vec2,
  cut: Cut,
  grain: F32,
  first: u16,
  count: u8,
}

// `opacity` is less than 1.0 for wood that hasn't been put down yet.
pub fn draw(edit pass: g.RenderPass, stage: Stage, pieces: [Piece], opacity: F32) {
  if pieces.is_empty() { return }
  var timbers = List<Timber>(), slices = List<Slice>()
  for piece in pieces {
    timbers.push(Timber.of(piece, slices.size))
    for section in piece.sections {
      slices.push(Slice {
        upper: Skin.of(section, section.upper, -1.0),
        lower: Skin.of(section, section.lower, 1.0),
      })
    }
  }

  shared = gpu.Buffer.of(slices)
  pass.draw_quads(
    gpu.Buffer.of(timbers),
    :alpha,
    timber => timber.quad(),
    (pixel, timber) => {
      color = try timber.color_at(stage, shared.items(), pixel.position_2d())
      color.rgb().with_alpha(color.a * opacity)
    },
  )
}

fn Timber.of(piece: Piece, first: Int) -> Timber {
  reach = piece.sections.map(section => section.radius + section.bend.abs()).max() else 0.0
  Timber {
    center: piece.pose.at.to_f32(),
    axis: piece.pose.axis().to_f32(),
    half_size: vec2(F32(piece.length() / 2.0), F32(reach)),
    cut: piece.cut,
    grain: F32(piece.grain),
    first: u16(first),
    count: u8(piece.sections.size),
  }
}

fn Timber.quad(self) -> Quad {
  Quad {
    center: @center,
    across: @axis * (@half_size.x + 0.7),
    down: @axis.perpendicular() * (@half_size.y + 0.7),
  }
}

fn Timber.slice_at(self, slices: [Slice], x: F32) -> Slice {
  place = (x + @half_size.x) / F32(piece.section_length) - 0.5
  last = max(Int(@count) - 1, 0)
  k = place.to_int_clamped(0, last)
  (before, after) = (slices[Int(@first) + k], slices[Int(@first) + min(k + 1, last)])
  before + (after - before) * saturate(place - F32(k))
}

// A place on a piece's surface. `distance` is from its outline, `on_wood` is where it is in the
// wood's pattern, and `normal` is in the piece's own axes.
data Spot { distance: F32, on_wood: Vec2, normal: Vec3, skin: Skin, color: Rgb }

fn Timber.color_at(self, stage: Stage, slices: [Slice], at: Vec2) -> Rgba? {
  local = (at - @center).rotate(vec2(@axis.x, -@axis.y))
  slice = @slice_at(slices, local.x)
  spot = if @cut == :round { @end_grain(slice, local) } else { @bark(slice, local) }
  if spot.distance > 0.3 { return none }

  // Charcoal shrinks into small plates, with cracks between them that notch its outline.
  plate = tile_at(spot.on_wood * vec2(0.62, 0.85) + roughness(spot.on_wood) * 0.35, 0.75)
  mottle = roughness(spot.on_wood * vec2(0.35, 0.8))
  char = smoothstep(0.004, 0.06, spot.skin.charred * (0.2 + mottle * mottle * 3.2))
  crack = smoothstep(
    0.03 + spot.skin.charred * 0.11,
    0.01,
    plate.edge * (0.3 + mottle * 1.4) + max(0.5 - noise(spot.on_wood * 0.9 + 7), 0) * 0.3,
  ) * char
  ash = smoothstep(
    0.35,
    0.8,
    spot.skin.ash * (0.35 + spot.skin.charred * 0.5) + (mottle + plate.shade * 0.25 - 0.66) * 1.1,
  ) * char

  scorched =
    spot.color * rgb(1, 1, 1).mix(rgb(0.2, 0.11, 0.06), smoothstep(110, 300, spot.skin.heat))
  color = scorched.mix(rgb(0.016, 0.015, 0.016), char).mix(rgb(0.3, 0.29, 0.28), ash * 0.8)
    * (1 - crack * 0.9)
  slope = spot.normal.xy() - plate.inward * (smoothstep(0.25, 0, plate.edge) * char * 0.5)
  normal = Vec3.of(slope.rotate(@axis), spot.normal.z).normalize_or_zero()
  lit = color * (stage.firelight_on(at, normal, 0.2) + room_light(normal))
  glow = incandescence(spot.glowing_heat(stage.time, plate, crack))
    * (char * (1 - ash * 0.8 * (1 - crack)))
  (lit + glow).with_alpha(stage.coverage(spot.distance + crack * 0.22))
}

// The side that faces the room is the coolest, and the cracks show the heat beneath it.
fn Spot.glowing_heat(self, time: F32, plate: patterns.Tile, crack: F32) -> F32 {
  breath = noise(@on_wood * 0.3 + vec2(time * 0.35, sin(time * 0.6)))
    + noise(@on_wood * 1.4 - time * 0.8) * 0.4
  crust = (470 - @skin.charred.powi(3) * 175)
    * (0.45 + smoothstep(0, 0.3, plate.edge) * 0.4 + plate.shade * 0.25)
  dimming = crust * (1 - crack) * (0.35 + @normal.z * 0.75) + (1.0 - breath) * 430 + @normal.z * 70

  // An ember that's dying down stays hot at the bottom of its cracks.
  inner = @skin.heat + smoothstep(280, 340, @skin.heat) * smoothstep(800, 400, @skin.heat) * 220
  inner - dimming
}

// A log or a stick, seen from the side.
fn Timber.bark(self, slice: Slice, local: Vec2) -> Spot {
  radius = (slice.lower.edge - slice.upper.edge) / 2
  y = local.y - slice.upper.edge - radius
  across = shading.clamp(y / radius, -1, 1)
  skin = slice.upper + (slice.lower - slice.upper) * smoothstep(-0.9, 0.9, across)
  on_wood = vec2(
    local.x + @half_size.x + @grain,
    (across + across.powi(3) * 0.4) * (radius * 0.5 + @half_size.y * 0.4),
  )

  // The ends are sawn square, and round off as they burn.
  rounding = min(min(radius, @half_size.x), 0.45 + skin.charred * 2.5)
  corner = vec2(abs(local.x) - @half_size.x, abs(y) - radius) + rounding
  ridges = roughness(on_wood * vec2(0.2, 1.9) + vec2(0, noise(on_wood * 0.4)))
  outline = corner.max(Vec2.zero()).length() + min(max(corner.x, corner.y), 0) - rounding
  toward_end = shading.sign(local.x) * saturate(corner.x / rounding)
  bumps = ridges - roughness(on_wood * vec2(0.2, 1.9) + vec2(0, noise(on_wood * 0.4) + 0.2))
  Spot {
    distance: outline + (0.5 - ridges) * min(radius * 0.2, 0.35),
    on_wood,
    normal: vec3(toward_end * 0.8, across + bumps * 2.2, sqrt(1.02 - across * across)),
    skin,
    color: @wood_color(
      on_wood,
      ridges,
      @half_size.x - abs(local.x) - sqrt(1 - across * across) * radius * 0.22,
    ),
  }
}

// Kindling is split pine. A log is oak or birch, with a sliver of its sawn end showing.
fn Timber.wood_color(self, on_wood: Vec2, ridges: F32, from_end: F32) -> Rgb {
  if @cut == :stick or from_end < 0.15 { return rgb(0.62, 0.41, 0.2) * (0.6 + ridges * 0.7) }
  if shading.modulo(shading.floor(@grain / 61), 4) == 2 {
    marks = smoothstep(
      0.62,
      0.72,
      roughness(on_wood * vec2(1.5, 0.35)) * 0.7 + noise(on_wood * 0.25) * 0.35,
    )
    return (rgb(0.56, 0.52, 0.45) * (0.7 + ridges * 0.5)).mix(rgb(0.04, 0.03, 0.025), marks)
  }

  rgb(0.05, 0.028, 0.015).mix(rgb(0.33, 0.21, 0.12), smoothstep(0.3, 0.7, ridges))
}

// A round shows its rings, and chars from the bark inward.
fn Timber.end_grain(self, slice: Slice, local: Vec2) -> Spot {
  radius = (slice.lower.edge - slice.upper.edge) / 2
  offset = local - vec2(0, slice.upper.edge + radius)
  (out, way) = (offset.length() / radius, offset.normalize_or_zero())
  skin = slice.upper + (slice.lower - slice.upper) * smoothstep(-0.8, 0.8, offset.y / radius)
  on_wood = local + @grain
  rings = sin((local.length() + noise(on_wood * 0.5) * 0.5) * 13) * 0.5 + 0.5
  split = smoothstep(0.05, 0, abs(noise(way * 1.3 + @grain) - 0.5) * out * 2.5)
    * smoothstep(0.1, 0.4, out)
  wood =
    rgb(0.4, 0.21, 0.09).mix(rgb(0.66, 0.46, 0.24), out) * ((1 - rings * 0.28) * (1 - split * 0.7))
  lumps = noise(way * 4 + @grain)
  Spot {
    distance: (out - 1) * radius + (0.5 - lumps) * 0.3,
    on_wood: vec2(on_wood.x * 1.3, on_wood.y),
    normal: Vec3.of(way * (0.15 + smoothstep(0.7, 1, out)), 1.1 - smoothstep(0.7, 1, out) * 0.8),
    skin: Skin { ..skin, charred: skin.charred * mix(saturate(skin.charred * 2), 1, out.powi(3)) },
    color: wood.mix(rgb(0.14, 0.085, 0.045) * (0.4 + lumps), smoothstep(0.84, 0.88, out)),
  }
}
