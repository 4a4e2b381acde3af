// A piece of wood: a log, a stick or a coal. It's a row of sections, which thin as they burn. This
// module has the rule for where it can break.
import math { pi }
import ./body { Body, Knot, Pose }
import ./firebox { Point, mix, point }
import ./fuel { Fuel }
import ./gas { Mass, room_heat }

pub const section_length = 2.0

// Dry wood's mass for each square cell that it covers.
const density = 7_000_000.0

// Charcoal and ash take up this much more room than the same mass of wood.
const charcoal_bulk = 3.0
const ash_bulk = 4.0

// A round is a log that's seen end on, and has just one section.
pub type Cut = log | stick | round

// A section's two halves burn separately, so a log chars first on the side that faces the fire.
pub type Side = upper | lower

// `radius` is how thick it was when it was new, and `bend` is how far its middle is from the
// piece's axis. `cover` is the tipped ash that lies on it.
pub data Section {
  upper: Fuel,
  lower: Fuel,
  dry_wood_when_new: Mass,
  radius: F64,
  bend: F64,
  cover: Mass = 0,
}

// It takes this much ash to cover a section, which can hold no more.
pub const cover_mass = 1_000_000

pub fn Section.new(cut: Cut, radius: F64, bend: F64, dampness: F64) -> Section {
  claim result.is_new()

  half_area = if cut == :round { pi * radius * radius / 2.0 } else { radius * section_length }
  wood = (half_area * density).to_int_clamped(1, 1_000_000_000)
  half = Fuel(wood, gas.share_of(wood, dampness))
  Section { upper: half, lower: half, dry_wood_when_new: wood * 2, radius, bend }
}

// All of its dry wood is there, and none has charred or burned.
pub spec fn Section.is_new(self) -> Bool {
  @dry_wood_when_new == @upper.wood + @lower.wood
    and @upper.charcoal + @lower.charcoal + @upper.ash + @lower.ash + @cover == 0
}

pub fn Section.mass_with_cover(self) -> Int { @upper.mass() + @lower.mass() + @cover }

pub spec fn Section.ash(self) -> Int { @upper.ash + @lower.ash + @cover }

pub spec fn Section.wood(self) -> Int { @upper.wood + @lower.wood + @upper.water + @lower.water }

pub fn Section.is_covered(self) -> Bool { @cover > 0 }

// How hot one of its halves is on the outside, where a cover keeps most of the heat from showing.
pub fn Section.outer_heat(self, half: Fuel) -> F64 {
  if @is_covered() { mix(room_heat, half.heat, 0.3) } else { half.heat }
}

pub fn Section.sound(self) -> Int { @upper.sound() + @lower.sound() }

pub fn Section.half(self, side: Side) -> read Fuel {
  if side == :upper { @upper } else { @lower }
}

// The rule for `is_weak`, spelled out so that a slip in the code can't change the claims too.
pub spec fn Section.has_too_little(self) -> Bool { @left() * 4 < @dry_wood_when_new }

spec fn Section.left(self) -> Int {
  @upper.wood + @upper.charcoal + @lower.wood + @lower.charcoal
}

// How much of one of its halves is covered in ash, from 0.0 to 1.0.
pub fn Section.ash_coat(self, half: Fuel) -> F64 {
  F64(half.ash) / (F64(half.ash) + F64(@dry_wood_when_new) * 0.002)
}

// Too little is left when it's under a quarter of what there was. Nothing else ever breaks.
pub fn Section.is_weak(self) -> Bool { @sound() * 4 < @dry_wood_when_new }

// How far one of its halves reaches from its middle.
pub fn Section.thickness(self, half: Fuel) -> F64 {
  bulk = F64(half.wood) + F64(half.charcoal) * charcoal_bulk + F64(half.ash) * ash_bulk
  @radius * bulk * 2.0 / F64(@dry_wood_when_new)
}

pub fn Section.knot(self) -> Knot {
  (above, below) = (@thickness(@upper), @thickness(@lower))
  Knot { offset: @bend + (below - above) / 2.0, radius: max((above + below) / 2.0, 0.3) }
}

// `grain` picks the pattern on its surface, and is measured along it so that a break doesn't move
// the pattern. `laid_at` is the step at which the hand laid it. It's none for a stack that came
// ready laid, and for each part of a piece that has broken.
pub type Piece {
  pub readonly id: Int,
  pub readonly cut: Cut,
  pub readonly grain: F64,
  pub readonly laid_at: Int?,
  pub sections: List<Section> where it.size > 0,
  pub pose: Pose,
}

pub fn Piece.new(
  id: Int,
  cut: Cut,
  take sections: List<Section>,
  pose: Pose,
  laid_at: Int?,
) -> Piece {
  Piece { id, cut, grain: F64(id % 23) * 61.0, laid_at, sections, pose }
}

pub spec fn Piece.mass_with_cover(self) -> Int { @sections.sum(Section.mass_with_cover) }

pub spec fn Piece.cover(self) -> Int { @sections.sum(section => section.cover) }

// Its own ash, and its cover.
pub spec fn Piece.ash(self) -> Int { @sections.sum(Section.ash) }

// What hasn't charred, with the water that's in it.
pub spec fn Piece.wood(self) -> Int { @sections.sum(Section.wood) }

pub spec fn Piece.sound(self) -> Int { @sections.sum(Section.sound) }

// Whether there's nothing left of it but ash.
pub fn Piece.is_spent(self) -> Bool {
  claim result == every section in @sections {
    section.left() + section.upper.water + section.lower.water == 0
  }

  @sections.all(
    section => section.mass_with_cover() == section.upper.ash + section.lower.ash + section.cover
  )
}

pub fn Piece.length(self) -> F64 {
  width = @sections[0].knot().radius * 2.0
  if @cut == :round { return width }

  // The last of a coal shrinks from every side.
  if @sections.size == 1 { return min(width * 1.3, section_length) }
  F64(@sections.size) * section_length
}

pub fn Piece.body(self) -> Body {
  Body { id: @id, pose: @pose, length: @length(), knots: @sections.map(Section.knot) }
}

// How far along the axis the middle of a section is.
pub fn Piece.along(self, section: Int) -> F64 {
  (F64(section) + 0.5 - F64(@sections.size) / 2.0) * section_length
}

// Where the middle of a section is in the firebox.
pub fn Piece.middle_of(self, at: Int) -> Point {
  @pose.to_world(point(@along(at), @sections[at].knot().offset))
}

// The thinnest of the weak sections that can't bear their load, if there are any.
pub fn Piece.breaking_point(self) -> Int? {
  claim if result is some(at) { 0 <= at < @sections.size and @sections[at].has_too_little() }
  claim if result is some(at) { @gives_way(at) }
  claim if result is some(at) {
    every other in 0..@sections.size {
      not @gives_way(other) or @sections[at].left() <= @sections[other].left()
    }
  }

  claim (result is none) == (every at in 0..@sections.size { not @gives_way(at) })

  var thinnest: Int? = none
  for at in 0..@sections.size {
    if not @gives_way(at) { continue }
    if thinnest is some(other) and @sections[other].sound() <= @sections[at].sound() { continue }
    thinnest = at
  }

  thinnest
}

// A section bears more the farther it is from an end, and more again when the piece is knocked.
fn Piece.gives_way(self, at: Int) -> Bool {
  proved require 0 <= at < @sections.size
  spec may_break = @sections.size > 1 and @sections[at].has_too_little()
  spec left = @sections[at].left()
  spec when_new = @sections[at].dry_wood_when_new

  // The load is pinned down to within a thousandth of the section's wood, which allows for
  // rounding.
  claim if result { may_break }
  claim if 0.0 <= @pose.jolt <= 1.0 and may_break {
    share = F64(left) * 1000.0 / F64(when_new)
    if result { share < @load_on(at) + 1.0 } else { share > @load_on(at) - 1.0 }
  }

  // A log that's left alone stands until it's thin, but never hangs together by nothing. A full
  // knock breaks any weak section that isn't near an end.
  claim if @pose.jolt == 0.0 and left * 6 >= when_new { not result }
  claim if 0.0 <= @pose.jolt <= 1.0 and may_break and left * 100 < when_new { result }
  claim if @pose.jolt == 1.0 and may_break and 2 <= at < @sections.size - 2 { result }

  section = @sections[at]
  overhang = F64(min(at, @sections.size - 1 - at))
  load = 0.02 + min(overhang, 5.0) * 0.028 + min(overhang, 2.0) * @pose.jolt * 0.1
  @sections.size > 1
    and section.is_weak()
    and F64(section.sound()) < F64(section.dry_wood_when_new) * load
}

// How many thousandths of its wood a section needs: 20, and 28 for each of up to five sections
// between it and the nearer end. A full knock adds 100 for each of the first two.
spec fn Piece.load_on(self, at: Int) -> F64 {
  beyond = min(at, @sections.size - 1 - at)
  20.0 + 28.0 * F64(min(beyond, 5)) + 100.0 * F64(min(beyond, 2)) * @pose.jolt
}

// Breaks the piece at a weak section, which stays with the shorter part. The part on the right is
// returned, with the given id.
pub fn Piece.break_at(edit self, at: Int, id: Int) -> Piece {
  proved require 0 <= at < @sections.size and @sections.size > 1
  proved require @sections[at].has_too_little()
  claim identical(@sections + result.sections, old @sections)
  claim @sections.size == at or @sections.size == at + 1
  claim @mass_with_cover() + result.mass_with_cover() == old @mass_with_cover()
  claim @laid_at is none and result.laid_at is none

  joint = if at < @sections.size / 2 { at + 1 } else { at }
  right = @part(joint, @sections.size, id)
  self = @part(0, joint, @id)
  right
}

// The sections from `from` up to `to`, as a piece that's just where they are and moves as they do.
fn Piece.part(self, from: Int, to: Int, id: Int) -> Piece {
  arm = @pose.axis() * ((@along(from) + @along(to - 1)) / 2.0)
  Piece {
    id,
    cut: @cut,
    grain: @grain + F64(from) * section_length,
    laid_at: none,
    sections: @sections[from..to],
    pose: Pose { ..@pose, at: @pose.at + arm, velocity: @pose.velocity_at(arm), jolt: 0.0 },
  }
}
