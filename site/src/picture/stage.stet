// What every shader needs to know: the view, the time and the firelight.
import gpu
import graphics as g
import shading { Camera2d, Rgb, Rgba, Vec2, Vec3, rgb, rgba, saturate, smoothstep, vec2, vec3 }
import ../firebox
import ../hearth { Hearth }
import ../radiance { glow_of }

// The view always has the whole fireplace in it, with room below for the tools.
pub fn view_for(aspect: F32) -> Camera2d {
  height = max(72, 70 / aspect)
  size = vec2(height * aspect, height)
  Camera2d { top_left: vec2(F32(firebox.middle) - size.x / 2, 33 - height * 0.53), size }
}

// The fire lights the room as a grid of lamps, each for a square of cells.
const lamp_spacing = 6
const lamps_across = firebox.columns / lamp_spacing
const lamp_count = lamps_across * (firebox.rows / lamp_spacing)

data Lamp { at: Vec2, flames: F32, embers: F32 }

fn lamp_for(cell: firebox.CellIndex) -> Int {
  cell / firebox.columns / lamp_spacing * lamps_across + cell % firebox.columns / lamp_spacing
}

fn lamps_of(hearth: Hearth) -> List<Lamp> {
  fire = hearth.fire
  var lamps = List.filled_by(lamp_count, k => Lamp {
    at: (vec2(F32(k % lamps_across), F32(k / lamps_across)) + 0.5) * lamp_spacing,
    flames: 0,
    embers: 0,
  })

  for cell, flame in fire.air.flames { lamps[lamp_for(cell)].flames += F32(flame) }
  if hearth.lit_match is some(lit) { lamps[lamp_for(firebox.cell_at(lit.at))].flames += 14 }
  for piece in fire.pieces {
    for at, section in piece.sections {
      cell = firebox.cell_at(piece.pose.to_world(firebox.point(piece.along(at), 0.0)))
      for half in [section.upper, section.lower] {
        glow = max(glow_of(section.outer_heat(half)) - glow_of(280.0), 0.0)
        lamps[lamp_for(cell)].embers += F32(glow * 1.5 * min(section.thickness(half) + 0.2, 1.5))
      }
    }
  }

  lamps
}

// A map of the firelight over the view. Its channels are the light from flames, the light from
// embers, and the direction that they come from. It follows the fire with a little lag.
pub fn map_light(edit frame: g.Frame, hearth: Hearth, view: Camera2d, seconds: F32) -> g.Texture {
  lamps = gpu.Buffer.of(lamps_of(hearth))
  frame.render_to_persistent_texture(0, 96, 72, (edit pass, before) => {
    pass.camera = view
    pass.fill_with_alpha(:replace, pixel => {
      pixel.sample(before, pixel.uv)
        .mix(light_from(lamps.items(), pixel.position_2d()), saturate(seconds * 22))
    })
  })
}

fn light_from(lamps: [Lamp], at: Vec2) -> Rgba {
  var flames: F32 = 0, embers: F32 = 0, toward = Vec2.zero()
  for lamp in lamps {
    offset = lamp.at - at
    share = 1 / (offset.length_squared() + 70)
    flames += lamp.flames * share
    embers += lamp.embers * share
    toward += offset * ((lamp.flames + lamp.embers) * share * shading.sqrt(share))
  }

  direction = toward / (flames + embers + 0.001)
  rgba(flames, embers, direction.x, direction.y)
}

// `pixel` is the size of one of the screen's, in cells.
pub data Stage { view: Camera2d, pixel: F32, time: F32, light: g.Texture }

// How much of a pixel is covered by a shape whose edge is this far away. Inside it's negative.
pub fn Stage.coverage(self, distance: F32) -> F32 { smoothstep(@pixel, -@pixel, distance) }

// All the light on a surface. `normal` points out of it, with z toward the viewer.
pub fn Stage.light_on(self, at: Vec2, normal: Vec3) -> Rgb {
  @firelight_on(at, normal, 0.55) + room_light(normal)
}

// `front` is how far the fire is in front of the surface, as a slope.
pub fn Stage.firelight_on(self, at: Vec2, normal: Vec3, front: F32) -> Rgb {
  here = @light.sample((at - @view.top_left) / @view.size)
  facing = saturate(normal.dot(Vec3.of(here.ba(), front).normalize_or_zero()) * 0.9 + 0.1)

  // The eye adapts, so a blaze doesn't seem a hundred times as bright as a match.
  adapted = 1 / shading.sqrt(0.12 + here.r + here.g)
  (rgb(1, 0.42, 0.12) * here.r + rgb(1, 0.24, 0.05) * here.g) * (facing * adapted * 1.5)
}

// Cool dusk from a window behind the viewer's left shoulder.
pub fn room_light(normal: Vec3) -> Rgb {
  rgb(0.2, 0.22, 0.3) * (0.25 + saturate(normal.dot(vec3(-0.45, -0.6, 0.66))))
}
