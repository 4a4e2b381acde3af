import ./gas { Cell }
import ./woodpile

fn new_log() -> Piece {
  woodpile.fetch(:log, 1, Pose { at: point(33.0, 30.0), angle: 0.5 })
}

// Chars a section right through, and then burns away a share of its charcoal.
pub fn burn_down(edit section: Section, share: F64) {
  burn_half(edit section.upper, share)
  burn_half(edit section.lower, share)
}

fn burn_half(edit half: Fuel, share: F64) {
  var cell = Cell { oxygen: 1_000_000_000 }
  half.heat = 700.0
  _ = half.dry(edit cell, half.water)
  _ = half.char(edit cell, half.wood)
  _ = half.burn(edit cell, gas.share_of(half.charcoal, share))
  _ = half.shed(1.0)
}

test "a new piece doesn't break, however hard it's knocked" {
  var piece = woodpile.fetch(each(:log, :round, :kindling), 1, Pose { at: point(0.0, 0.0) })
  piece.pose.jolt = 1000.0
  expect piece.breaking_point() is none
}

test "a section shrinks as it chars, and again as it burns" {
  var section = Section(:log, 3.0, 0.0, 0.1)
  expect section.knot().radius.is_near(3.0, 0.001)
  burn_down(edit section, 0.0)
  expect section.knot().radius.is_near(2.16, 0.001)
  burn_down(edit section, 0.5)
  expect section.knot().radius.is_near(1.08, 0.001)
}

test "a log that's charred through holds together until it's knocked" {
  var log = new_log()
  burn_down(edit log.sections[8], 0.0)
  expect log.breaking_point() is none
  log.pose.jolt = 0.5
  expect log.breaking_point() == 8
}

test "a log breaks at the thinnest of its weak places" {
  var log = new_log()
  for (at, share) in [(5, 0.6), (8, 0.8), (11, 0.7)] { burn_down(edit log.sections[at], share) }
  expect log.breaking_point() == 8
}

test "a break leaves every section where it was" {
  var left = new_log()
  burn_down(edit left.sections[5], 0.9)
  whole = copy left
  right = left.break_at(5, 2)
  expect left.sections.size == 6 and right.sections.size == 12
  expect (middle_on_axis(left, 0) - middle_on_axis(whole, 0)).length() < 0.001
  expect (middle_on_axis(right, 11) - middle_on_axis(whole, 17)).length() < 0.001
}

fn middle_on_axis(piece: Piece, section: Int) -> Point {
  piece.pose.to_world(point(piece.along(section), 0.0))
}
