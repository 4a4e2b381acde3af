// What happens to the picture on its way to the eye: heat haze, glare, and a film's response.
import graphics as g
import shading { Camera2d, Rgb, Vec2, black, exp, noise, smoothstep, transparent, vec2 }
import ./flames { AirMaps }
import ./masonry
import ./patterns { grid_size }
import ./stage { Stage }

pub fn show(take frame: g.Frame, stage: Stage, scene: g.Texture, maps: AirMaps) {
  glare = glare_of(edit frame, scene, stage.view)
  frame.render_to_screen(black, (edit pass) => {
    pass.camera = stage.view
    pass.fill(pixel => {
      uv = pixel.uv + shimmer(stage, maps, pixel.position_2d()) / stage.view.size
      vignette = 1.1 - (pixel.uv - vec2(0.5, 0.52)).length_squared() * 1.5
      develop((scene.sample(uv) + glare.sample(uv)).rgb() * vignette)
    })
  })
}

// The bright parts of the scene, blurred across and then down.
fn glare_of(edit frame: g.Frame, scene: g.Texture, view: Camera2d) -> g.Texture {
  bright = frame.render_to_texture(224, 160, transparent, (edit pass) => pass.fill(pixel => {
    color = scene.sample(pixel.uv).rgb()
    color * (smoothstep(0.2, 1.2, color.r) * 0.2)
  }))

  wide = blur(edit frame, bright, vec2(0.6 / view.size.x, 0))
  blur(edit frame, wide, vec2(0, 0.6 / view.size.y))
}

fn blur(edit frame: g.Frame, source: g.Texture, stride: Vec2) -> g.Texture {
  frame.render_to_texture(source.width, source.height, transparent, (edit pass) => {
    pass.fill(pixel => {
      var sum = black
      for k in -7..=7 {
        sum += source.sample(pixel.uv + stride * F32(k)).rgb() * exp(F32(k.abs()) * -0.4)
      }

      sum * 0.21
    })
  })
}

// How far hot air bends the view of what's behind it.
fn shimmer(stage: Stage, maps: AirMaps, at: Vec2) -> Vec2 {
  heat = smoothstep(60, 700, maps.motion.sample(at / grid_size).a)
    * smoothstep(0, -2, masonry.outside_opening(at))
  if heat == 0 { return Vec2.zero() }
  place = at * 0.55 + vec2(0, stage.time * 9)
  (vec2(noise(place), noise(place + 31)) - 0.5) * (heat * 0.22)
}

// This deepens the shadows, and lets the brightest colors run to yellow and white.
fn develop(light: Rgb) -> Rgb {
  light.map(amount => (1 - exp(max(amount, 0) * -1.5)).pow(1.12))
}
