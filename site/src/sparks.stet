// Sparks, which embers throw when they crack, break or are knocked. They're only for show, and have
// no mass or heat.
import shading
import ./firebox { Point, cell_at, point, ramp }
import ./hearth { Hearth, step_seconds }
import ./piece { Piece }

const most_sparks = 700

pub data Spark { at: Point, velocity: Point, seconds_left: F64 }

// `thrown` counts all the sparks that there have been, so that each crack can be heard.
pub type Sparks { pub readonly all: List<Spark> = [], pub readonly thrown: Int = 0, seed: u32 = 0 }

pub fn Sparks.new() -> Sparks { Sparks {} }

fn Sparks.chance(edit self) -> F64 {
  @seed = @seed +% 1
  F64(shading.random(@seed))
}

pub fn Sparks.step(edit self, hearth: Hearth) {
  for at in hearth.breaks {
    if hearth.fire.air.cells[cell_at(at)].heat > 250.0 { @throw(at, 4) }
  }

  for piece in hearth.fire.pieces { @crackle(piece, hearth) }

  for edit spark in @all {
    wind = hearth.draft.velocity(cell_at(spark.at))
    eddy = point(firebox.wobble(spark.at.y * 0.25, spark.seconds_left * 3.0) * 16.0, -7.0)
    spark.velocity += (wind + eddy - spark.velocity) * (step_seconds * 3.5)
    spark.at += spark.velocity * step_seconds
    spark.seconds_left -= step_seconds
  }

  @all.retain(spark => spark.seconds_left > 0.0 and 0.0 < spark.at.y < firebox.floor + 2.0)
}

// One section of each piece has its chance at each step.
fn Sparks.crackle(edit self, piece: Piece, hearth: Hearth) {
  k = (@chance() * F64(piece.sections.size)).to_int_clamped(0, piece.sections.size - 1)
  section = piece.sections[k]
  at = piece.pose.to_world(point(piece.along(k), section.bend))
  glow =
    ramp(420.0, 750.0, max(section.outer_heat(section.upper), section.outer_heat(section.lower)))
  gust = hearth.bellows.blast() * ramp(16.0, 6.0, (at - hearth.bellows.at).length())
  bulk = F64(piece.sections.size) * section.thickness(section.upper)
  if @chance() < glow * bulk * (0.0005 + gust * 0.02 + piece.pose.jolt * 0.06) {
    @throw(at, 1 + (@chance().powi(5) * 12.0 + piece.pose.jolt * bulk * 0.2).to_int_clamped())
  }
}

fn Sparks.throw(edit self, at: Point, count: Int) {
  for _ in 0..min(count, most_sparks - @all.size) {
    velocity = point(@chance() - 0.5, @chance() * 0.9 - 0.75) * 85.0
    @all.push(Spark { at, velocity, seconds_left: 0.35 + @chance().powi(2) * 2.0 })
    @thrown += 1
  }
}
