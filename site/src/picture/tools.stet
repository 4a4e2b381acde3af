// The tool that's in hand. Each is drawn along its own x axis, from its working end at the origin
// back toward the handle.
import shading {
  Quad, Rgb, Rgba, Vec2, Vec3, abs, exp, mix, noise, rgb, saturate, sin, smoothstep, vec2,
}
import ../firebox { Point, point }
import ../matches { Match, match_seconds }
import ../shovel { full_load }
import ../world { World }
import ./flames
import ./patterns { distance_to_line, roughness }
import ./stage { Stage, room_light }

type Kind = poker | tongs | matchstick | bellows | shovel

// `state` runs from 0.0 to 1.0. It's how open the tongs are, how full the bellows or the shovel,
// or how far a match has burned.
pub data Prop { kind: Kind, tip: Vec2, axis: Vec2, state: F32 }

// Long tools are held from here, in front of the hearth.
const shoulder = point(78.0, 82.0)

pub fn props_of(world: World) -> List<Prop> {
  var props = List<Prop>()
  if world.hearth.lit_match is some(lit) { props.push(matchstick(lit)) }
  pointer = world.hand.at else return props

  tip = world.hearth.held_point() else pointer
  axis = (shoulder + tip * 0.3 - tip).normalize_or_zero()
  bellows = world.hearth.bellows
  match world.hand.tool {
    :poker => props.push(prop(:poker, tip, axis, 0.0))
    :tongs =>
      props.push(prop(:tongs, tip, axis, if world.hearth.hold is :nothing { 1.0 } else { 0.0 }))
    :bellows => props.push(prop(:bellows, bellows.at, -bellows.aim(), bellows.fullness()))
    :shovel =>
      props.push(prop(:shovel, tip, point(1.0, 0.0), F64(world.hearth.fire.load) / F64(full_load)))
    :matches if world.hearth.lit_match?.is_held != true =>
      props.push(matchstick(Match { at: pointer, is_held: true }))
    else => {}
  }

  props
}

fn prop(kind: Kind, tip: Point, axis: Point, state: F64) -> Prop {
  Prop { kind, tip: tip.to_f32(), axis: axis.to_f32(), state: F32(state) }
}

fn matchstick(lit: Match) -> Prop {
  axis = if lit.is_held { point(-0.8, 0.6) } else { point(-1.0, 0.0) }
  prop(:matchstick, lit.at, axis, 1.0 - lit.seconds_left / match_seconds)
}

pub fn Prop.quad(self) -> Quad {
  (length, width): (F32, F32) = match @kind {
    :poker | :tongs => (76, 4.5)
    :matchstick => (10, 1)
    :bellows => (36, 10)
    :shovel => (26, 13)
  }

  Quad.stroke(@tip, @tip + @axis * length, width)
}

// The part of a tool that's nearest to a place, and how far away it is. `radius` is how rounded it
// is.
data Part { distance: F32, radius: F32, color: Rgb }

fn Part.nearer(self, other: Part) -> Part {
  if other.distance < @distance { other } else { self }
}

fn rod(at: Vec2, from: Vec2, to: Vec2, radius: F32, color: Rgb) -> Part {
  Part { distance: distance_to_line(at, from, to) - radius, radius, color }
}

const steel = rgb(0.06, 0.062, 0.07)
const brass = rgb(0.75, 0.5, 0.14)

pub fn Prop.color_at(self, stage: Stage, at: Vec2) -> Rgba? {
  local = (at - @tip).rotate(vec2(@axis.x, -@axis.y))
  part = @part_at(local)
  if part.distance > stage.pixel { return none }

  nearby = vec2(@part_at(local + vec2(0.03, 0)).distance, @part_at(local + vec2(0, 0.03)).distance)
  slope =
    ((nearby - part.distance) / 0.03).rotate(@axis) * saturate(1 + part.distance / part.radius)
  normal = Vec3.of(slope, 0.6).normalize_or_zero()
  light = stage.firelight_on(at, normal, 0.15) * 1.3 + room_light(normal) * 1.2
  glint = exp(-(slope - vec2(-0.25, -0.45)).length_squared() * 14)
  ((part.color + glint * 0.12) * light).with_alpha(stage.coverage(part.distance))
}

fn Prop.part_at(self, at: Vec2) -> Part {
  match @kind {
    :poker => poker(at)
    :tongs => tongs(at, @state)
    :matchstick => burnt_match(at, @state)
    :bellows => bellows_part(at, @state)
    :shovel => shovel_part(at, @state)
  }
}

fn poker(at: Vec2) -> Part {
  shaft = rod(at, vec2(-0.8, 0), vec2(62, 0), mix(0.12, 0.48, saturate((at.x + 0.8) / 4)), steel)
  hook = rod(at, vec2(5, 0), vec2(3.9, -1.6), 0.38, steel)
    .nearer(rod(at, vec2(3.9, -1.6), vec2(3.7, -2.8), 0.3, steel))
    .nearer(rod(at, vec2(3.7, -2.8), vec2(4.5, -3.7), 0.19, steel))
  handle = rod(at, vec2(62, 0), vec2(74, 0), 1.1 + sin(at.x * 1.6) * 0.2, brass)
  shaft.nearer(hook).nearer(handle)
}

// The two arms mirror each other, and cross at the hinge.
fn tongs(place: Vec2, openness: F32) -> Part {
  at = vec2(place.x, abs(place.y))
  (jaw, elbow, hinge) = (vec2(0, 0.9 + openness * 1.5), vec2(4, 2 + openness * 1.2), vec2(14, 0))
  rod(at, jaw, elbow, 0.38, steel)
    .nearer(rod(at, jaw, jaw - vec2(0.2, 0.5), 0.5, steel))
    .nearer(rod(at, elbow, hinge, 0.38, steel))
    .nearer(rod(at, hinge, vec2(74, 1.8 + openness * 1.4), 0.42, steel))
    .nearer(rod(at, hinge, hinge, 0.85, brass))
}

fn burnt_match(at: Vec2, burned: F32) -> Part {
  soot = rgb(0.02, 0.02, 0.02)
  stem = rgb(0.75, 0.58, 0.33).mix(soot, smoothstep(0.5, 0, at.x - burned * 8))
  head = if burned > 0 { soot } else { rgb(0.8, 0.06, 0.03) }
  rod(at, vec2(0, 0), vec2(9, 0), 0.2, stem).nearer(rod(at, vec2(0, 0), vec2(0.5, 0), 0.38, head))
}

// From the side, they're a nozzle and two boards, with pleated leather between the boards.
fn bellows_part(place: Vec2, fullness: F32) -> Part {
  at = vec2(place.x, abs(place.y))
  spread = 0.1 + fullness * 0.2
  board_y = 0.9 + (at.x - 8) * spread
  pleat = abs(shading.fract(at.y / max(board_y, 0.5) * 2.5) - 0.5) * 2
  leather = Part {
    distance: max(max(at.y - board_y, 8 - at.x), at.x - 25.5 - pleat * 1.3),
    radius: 0.3,
    color: rgb(0.3, 0.06, 0.03) * (0.3 + pleat * 0.7 + noise(place * 3) * 0.25),
  }

  wood = rgb(0.42, 0.22, 0.09) * (0.6 + noise(vec2(at.x * 0.3, (at.y - board_y) * 5)) * 0.6)
  leather
    .nearer(rod(at, vec2(8, 0.9), vec2(34, 0.9 + 26 * spread), 0.6, wood))
    .nearer(rod(at, vec2(0, 0), vec2(8, 0), 0.3 + saturate(at.x / 8) * 0.75, brass))
    .nearer(rod(at, vec2(8.4, 0), vec2(8.4, 0.7), 1, brass))
}

// It's held level, so that the load stays on. The pan is deeper toward the handle.
fn shovel_part(at: Vec2, fullness: F32) -> Part {
  pan = Part {
    distance: max(abs(at.x) - 3.6, max(at.y - 1, 0.2 - at.x * 0.16 - at.y)) - 0.15,
    radius: 0.35,
    color: steel * 2,
  }

  shaft = rod(at, vec2(3.6, 0), vec2(7, -3.2), 0.36, steel)
    .nearer(rod(at, vec2(7, -3.2), vec2(24, -8.5), 0.36, steel))
    .nearer(rod(at, vec2(24, -8.5), vec2(32, -11), 0.8 + sin(at.x * 1.6) * 0.15, brass))
  iron = pan.nearer(shaft)
  if fullness == 0 or iron.distance < 0 { return iron }

  lumps = roughness(at * 0.9)
  top = shading.sqrt(fullness) * 3.2 * (1 - (at.x / 3.5).powi(2)) * (0.8 + lumps * 0.4)
  iron.nearer(Part {
    distance: max((0.3 - at.x * 0.16 - top - at.y) * 0.7, max((at.y - 0.9) * 8, abs(at.x) - 3.5)),
    radius: 1.5,
    color: rgb(0.6, 0.56, 0.46) * (0.5 + lumps * 0.5 + noise(at * 5) * 0.2),
  })
}

// A match's own flame is too small for the grid, so it's drawn as part of the match.
pub fn match_flame_at(stage: Stage, head: Vec2, at: Vec2) -> Rgba {
  height = (head.y + 0.6 - at.y) / 3.6
  lean = (noise(vec2(stage.time * 5 - height, 0)) - 0.5) * height * 1.2
  width = shading.sqrt(saturate(height)) * saturate(1 - height) * 1.9 + 0.001
  flames.light_of(saturate(1 - abs(at.x - head.x - lean) / width) * saturate(height * 2.5) * 1.5)
    .opaque()
}
