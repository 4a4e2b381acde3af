// A lit match. It heats the air just above its head, and brings no fuel of its own.
import ./body { Body, Disc }
import ./contacts { grate_y }
import ./fire { Fire }
import ./firebox { Point, cell_at, point }

const match_heat = 950.0
pub const match_seconds = 7.0
const falling_speed = 30.0

pub data Match { at: Point, is_held: Bool, seconds_left: F64 = match_seconds }

// Like anything else, it goes out if its cell has no oxygen.
pub fn Match.burn(edit self, edit fire: Fire, bodies: [Body], seconds: F64) {
  claim if (old fire.air.cells)[cell_at(old @at)].oxygen == 0 {
    @seconds_left == 0.0 and identical(fire, old fire)
  }

  if fire.air.cells[cell_at(@at)].freshness() < 0.02 {
    @seconds_left = 0.0
    return
  }

  if not @is_held and not @is_resting(bodies) { @at.y += falling_speed * seconds }
  @seconds_left -= seconds
  for x in -1..=1 {
    for y in -2..=0 {
      fire.kindle(cell_at(@at + point(F64(x), F64(y))), match_heat)
    }
  }
}

// A match is long enough to lie across the bars.
fn Match.is_resting(self, bodies: [Body]) -> Bool {
  is_on_grate = (@at.y - grate_y).abs() < 1.5 and (@at.x - firebox.middle).abs() < 23.0
  is_on_grate
    or @at.y > firebox.floor - 1.0
    or bodies.any(body => body.gap_to(Disc { center: @at, radius: 0.8 }) < 0.0)
}
