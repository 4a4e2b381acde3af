// Puts the picture together, from the back wall forward.
import browser
import gpu
import graphics as g
import shading { Camera2d, Rgb, exp, vec2 }
import ../hearth { Hearth }
import ./grate
import ./masonry
import ./stage { Stage }
import ./timber

// `seconds` is the time since the last picture.
pub fn draw(canvas: HTMLCanvasElement, hearth: Hearth, view: Camera2d, seconds: F32) {
  var frame = g.Frame.new(canvas)
  set = Stage {
    view,
    pixel: view.size.y / F32(frame.height),
    time: F32(hearth.seconds() % 1000.0),
    light: stage.map_light(edit frame, hearth.fire, view, seconds),
  }

  scene = frame.render_to_texture(frame.width, frame.height, shading.transparent, (edit pass) => {
    pass.camera = view
    draw_fireplace(edit pass, set, hearth)
  })

  frame.render_to_screen(shading.black, (edit pass) => pass.fill(pixel => {
    vignette = 1.1 - (pixel.uv - vec2(0.5, 0.52)).length_squared() * 1.5
    develop(pixel.sample(scene, pixel.uv).rgb() * vignette)
  }))
}

fn draw_fireplace(edit pass: g.RenderPass, set: Stage, hearth: Hearth) {
  pass.fill(pixel => {
    at = pixel.position_2d()
    if masonry.outside_opening(at) < set.pixel { masonry.inside(set, at) } else { shading.black }
  })

  depths = gpu.Buffer.of(hearth.fire.bed.depths().map(depth => F32(depth)))
  floor = gpu.Buffer.of([grate.quad])
  pass.draw_quads(
    floor,
    :alpha,
    quad => quad,
    (pixel, _) => grate.ash_at(set, depths.items(), pixel.position_2d()),
  )
  timber.draw(edit pass, set, hearth.fire.pieces, 1)
  pass.draw_quads(
    floor,
    :alpha,
    quad => quad,
    (pixel, _) => grate.color_at(set, pixel.position_2d()),
  )
  pass.fill_with_alpha(:alpha, pixel => {
    at = pixel.position_2d()
    cover = set.coverage(-masonry.outside_opening(at))
    if cover > 0 { masonry.room(set, at).with_alpha(cover) } else { shading.transparent }
  })
}

// Like film, this lets the brightest colors run to yellow and white.
fn develop(light: Rgb) -> Rgb { light.map(amount => 1 - exp(max(amount, 0) * -1.25)) }
