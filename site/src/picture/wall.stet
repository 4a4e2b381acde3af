// The masonry is slow to work out and never moves, so it's kept as two textures, and only its light
// is worked out for each frame.
import graphics as g
import shading { Camera2d, Rgb, Vec2, vec2 }
import ./masonry { Finish }
import ./stage { Stage, room_light }

pub data Wall { colors: g.Texture, normals: g.Texture }

pub fn Wall.new(width: g.Extent, height: g.Extent, view: Camera2d) -> Wall {
  wall = Wall {
    colors: g.create_writable_texture(width, height),
    normals: g.create_writable_texture(width, height),
  }

  pixel = view.size / vec2(F32(width), F32(height))
  wall.colors.fill((x, y) => {
    finish = finish_of(x, y, view, pixel)
    finish.color.with_alpha(finish.firelit)
  })

  wall.normals.fill((x, y) => {
    finish = finish_of(x, y, view, pixel)
    Rgb.of(finish.normal).with_alpha(finish.daylit)
  })

  wall
}

fn finish_of(x: Size, y: Size, view: Camera2d, pixel: Vec2) -> Finish {
  masonry.finish_at(view.top_left + (vec2(F32(x), F32(y)) + 0.5) * pixel)
}

pub fn Wall.fits(self, frame: g.Frame) -> Bool {
  @colors.width == frame.width and @colors.height == frame.height
}

pub fn Wall.color_at(self, stage: Stage, pixel: g.Fragment) -> Rgb {
  (color, normal) = (@colors.sample(pixel.uv), @normals.sample(pixel.uv))
  firelight = stage.firelight_on(pixel.position_2d(), normal.xyz(), 0.5)
  color.rgb() * (firelight * color.a + room_light(normal.xyz()) * normal.a)
}
