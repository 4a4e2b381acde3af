// Puts the picture together, from the back wall forward.
import browser
import gpu
import graphics as g
import shading { Camera2d, Quad, Rgba, Vec2, black, transparent }
import ../hearth { Hearth }
import ../world { World }
import ./bucket
import ./covers
import ./currents
import ./dust
import ./flames
import ./grate
import ./lens
import ./masonry { outside_opening }
import ./patterns { grid_size }
import ./specks
import ./stage { Stage, map_light, view_for }
import ./timber
import ./tools
import ./wall { Wall }

// It holds all that's kept on the GPU, so a new one can carry on if the GPU is lost.
pub type Painter { wall: Wall? = none }

pub fn Painter.new() -> Painter { Painter {} }

// `seconds` is the time since the last picture.
pub fn Painter.draw(edit self, canvas: HTMLCanvasElement, world: World, seconds: F32) {
  hearth = world.hearth
  var frame = g.Frame.new(canvas)
  view = view_for(F32(frame.width) / F32(frame.height))
  wall = @wall_for(frame, view)
  stage = Stage {
    view,
    pixel: view.size.y / F32(frame.height),
    time: F32(hearth.seconds() % 1000.0),
    light: map_light(edit frame, hearth, view, seconds),
  }

  maps = flames.map_air(edit frame, hearth)
  detail = flames.advance(edit frame, maps, stage.time, seconds)
  scene = frame.render_to_texture(frame.width, frame.height, transparent, (edit pass) => {
    pass.camera = view
    pass.fill(pixel => wall.color_at(stage, pixel))
    if world.shows_air {
      paint(edit pass, flames.quad, :premultiplied, at => currents.color_at(stage, maps, at))
    }

    draw_firebox(edit pass, stage, hearth, detail)
    specks.draw(edit pass, stage, world.sparks.all)

    // The room is drawn again, to hide whatever has gone up behind the arch.
    pass.fill_with_alpha(:alpha, pixel => {
      is_room = outside_opening(pixel.position_2d()) > 0
      if is_room { wall.color_at(stage, pixel).opaque() } else { transparent }
    })

    dust.draw(edit pass, stage, hearth.spills)
    fullness = bucket.fullness_of(hearth.fire.bucket)
    paint(edit pass, bucket.quad, :alpha, at => bucket.color_at(stage, fullness, at))
    draw_hand(edit pass, stage, world)
  })

  lens.show(frame, stage, scene, maps)
}

fn Painter.wall_for(edit self, frame: g.Frame, view: Camera2d) -> Wall {
  if @wall is some(wall) and wall.fits(frame) { return wall }
  wall = Wall(frame.width, frame.height, view)
  @wall = wall
  wall
}

// Most of each flame is behind the wood, so that the wood can still be seen.
fn draw_firebox(edit pass: g.RenderPass, stage: Stage, hearth: Hearth, detail: g.Texture) {
  depths = gpu.Buffer.of(hearth.fire.bed.depths().map(depth => F32(depth)))
  paint(edit pass, grate.quad, :alpha, at => grate.ash_at(stage, depths.items(), at))
  paint(
    edit pass,
    flames.quad,
    :add,
    at => flames.light_of(detail.sample(at / grid_size).r).opaque(),
  )
  timber.draw(edit pass, stage, hearth.fire.pieces, 1)
  covers.draw(edit pass, stage, hearth.fire.pieces)
  paint(
    edit pass,
    flames.quad,
    :premultiplied,
    at => flames.veil_at(stage, detail.sample(at / grid_size), at),
  )
  paint(edit pass, grate.quad, :alpha, at => grate.color_at(stage, at))
}

fn draw_hand(edit pass: g.RenderPass, stage: Stage, world: World) {
  if world.hand.offered_wood(world.hearth) is some(piece) {
    timber.draw(edit pass, stage, [piece], 0.55)
  }

  if world.hearth.lit_match is some(lit) {
    head = lit.at.to_f32()
    paint(edit pass, Quad.square(head, 3.5), :add, at => tools.match_flame_at(stage, head, at))
  }

  props = tools.props_of(world)
  if props.is_empty() { return }
  pass.draw_quads(
    gpu.Buffer.of(props),
    :alpha,
    prop => prop.quad(),
    (pixel, prop) => prop.color_at(stage, pixel.position_2d()),
  )
}

// Colors each place in one quad.
inline fn paint(
  edit pass: g.RenderPass,
  quad: Quad,
  blend: g.Blend,
  color: pure fn(Vec2) -> Rgba?,
) {
  pass.draw_quads(
    gpu.Buffer.of([quad]),
    blend,
    only => only,
    (pixel, _) => color(pixel.position_2d()),
  )
}
