// The bellows, which blow a puff of fresh air toward the middle of the fire.
import math { pi }
import ./draft { Draft }
import ./fire { Fire }
import ./firebox { Point, cell_at, point }

const stroke_seconds = 1.0

// The share of a stroke that's spent squeezing. They fill again in the rest.
const squeezing = 0.6

const blast_speed = 70.0
const blast_radius = 7

// `at` is the nozzle. `stroke` runs from 0.0 to 1.0 in each puff, and is 1.0 when they're at rest.
pub data Bellows { at: Point = point(0.0, 0.0), stroke: F64 = 1.0, is_pumped: Bool = false }

pub fn Bellows.aim(self) -> Point {
  point((firebox.middle - @at.x) * 0.09, -0.7).normalize_or_zero()
}

// How hard they're blowing, from 0.0 to 1.0.
pub fn Bellows.blast(self) -> F64 {
  if @stroke < squeezing { (@stroke / squeezing * pi).sin() } else { 0.0 }
}

// How full they are, from 0.0 to 1.0.
pub fn Bellows.fullness(self) -> F64 {
  firebox.ramp(squeezing, 0.0, @stroke) + firebox.ramp(squeezing, 1.0, @stroke)
}

pub fn Bellows.is_working(self) -> Bool { @stroke < 1.0 }

// A puff that has begun is always finished, so a quick tap gives a whole one.
pub fn Bellows.pump(edit self, is_pumped: Bool) {
  @is_pumped = is_pumped
  if is_pumped and @stroke == 1.0 { @stroke = 0.0 }
}

// Whether they're blowing hard enough at a place to lift the ash there.
pub fn Bellows.is_blasting(self, at: Point) -> Bool {
  @blast() > 0.5 and (at - @at - @aim() * 3.0).length() < F64(blast_radius) + 2.0
}

pub fn Bellows.blow(edit self, edit fire: Fire, edit draft: Draft, seconds: F64) {
  claim fire.ash() == old fire.ash() and fire.wood() == old fire.wood()

  @stroke = min(@stroke + seconds / stroke_seconds, 1.0)
  @pump(@is_pumped)
  if @blast() == 0.0 { return }

  center = @at + @aim() * 5.0
  for y in -blast_radius..=blast_radius {
    for x in -blast_radius..=blast_radius {
      offset = point(F64(x), F64(y))
      share = firebox.ramp(F64(blast_radius), 2.0, offset.length()) * @blast() * seconds * 14.0
      cell = cell_at(center + offset)
      draft.push(cell, (@aim() * blast_speed - draft.velocity(cell)) * share)
      fire.freshen(cell, share)
    }
  }
}
