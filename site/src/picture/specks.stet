// Sparks are drawn as short streaks, as the eye sees them.
import gpu
import graphics as g
import shading { Quad, Vec2, saturate, smoothstep }
import ../sparks { Spark }
import ./patterns { distance_to_line, incandescence }
import ./stage { Stage }

data Streak { from: Vec2, to: Vec2, life: F32 }

pub fn draw(edit pass: g.RenderPass, stage: Stage, sparks: [Spark]) {
  if sparks.is_empty() { return }
  streaks = sparks.map(spark => Streak {
    from: (spark.at - spark.velocity * 0.03).to_f32(),
    to: spark.at.to_f32(),
    life: F32(spark.seconds_left),
  })

  radius = 0.03 + stage.pixel
  pass.draw_quads(
    gpu.Buffer.of(streaks),
    :add,
    streak => Quad.stroke(streak.from, streak.to, radius),
    (pixel, streak) => {
      nearness =
        smoothstep(radius, 0, distance_to_line(pixel.position_2d(), streak.from, streak.to))
      incandescence(650 + saturate(streak.life * 1.3) * 400)
        .with_alpha(nearness * saturate(streak.life * 6) * (0.2 + pixel.uv.x * 0.8))
    },
  )
}
