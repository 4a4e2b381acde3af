// All the matter in the fireplace: the wood, the air and the ash. Other modules can only change it
// through these methods, so its account balances whatever they do.
import ./air { Air, smoke_in }
import ./ash { Bed }
import ./body { Body, Pose }
import ./burning_rules { could_flame, could_glow, is_hot, piece_obeys }
import ./draft { Draft }
import ./firebox { CellIndex, Point, cell_at, cell_count, point }
import ./gas { Mass }
import ./heating { Weather }
import ./piece { Piece, Section, Side, cover_mass }
import ./radiance { Radiance }
import ./shovel { blade_columns, full_load }
import ./woodpile { Wood }

// `load` is the ash on the shovel. `supplied` is the ledger's Laid: the mass of all the wood that
// has been put in, with its water, less what has been taken out again.
pub type Fire {
  pub readonly pieces: List<Piece> = [],
  pub readonly air: Air = Air(),
  pub readonly bed: Bed = Bed(),
  pub readonly load: Mass = 0,
  pub readonly bucket: Mass = 0,
  pub readonly supplied: Mass = 0,
  pub readonly next_id: Int = 1,
}
  // No mass is ever lost or made.
  claim @supplied
    == @pieces.sum(Piece.mass_with_cover) + @air.mass() + @bed.mass() + @load + @bucket
  // Burning leaves more gas than ash, so there's no ash without gas.
  claim @ash() <= @air.mass()
  // The shovel never holds over 30 g.
  claim @load <= 30_000_000

pub fn Fire.new() -> Fire { Fire {} }

// All the tipped ash that's lying on the wood.
pub spec fn Fire.cover(self) -> Int { @pieces.sum(Piece.cover) }

// All the ash, wherever it is.
pub spec fn Fire.ash(self) -> Int { @pieces.sum(Piece.ash) + @bed.mass() + @load + @bucket }

pub spec fn Fire.wood(self) -> Int { @pieces.sum(Piece.wood) }

// The pieces that the hand has laid are listed in the order that it laid them, up to the step
// `now`.
pub spec fn is_in_order(pieces: [Piece], now: Int) -> Bool {
  every k, piece in pieces {
    if piece.laid_at is some(step) {
      step <= now and every earlier in 0..k {
        if pieces[earlier].laid_at is some(before) { before <= step }
      }
    }
  }
}

pub fn Fire.lay(edit self, wood: Wood, pose: Pose, laid_at: Int? = none) {
  claim @pieces.size == old @pieces.size + 1
    and identical(@pieces[..@pieces.size - 1], old @pieces[..])
  claim every section in @pieces[@pieces.size - 1].sections { section.is_new() }
  claim @pieces[@pieces.size - 1].laid_at == laid_at
  claim @ash() == old @ash()

  piece = woodpile.fetch(wood, @next_id, pose, laid_at: laid_at)
  @supplied += piece.sections.sum(Section.mass_with_cover)
  @pieces.push(piece)
  @next_id += 1
}

// Takes out what's left of a piece. The gas and ash that it has lost stay, and so does its cover.
pub fn Fire.take_out(edit self, k: Int) {
  claim has_only_lost(self, old self, k)

  for at in 0..@pieces[k].sections.size {
    invariant @pieces.size == old @pieces.size
    invariant every other, piece in old @pieces { other == k or identical(@pieces[other], piece) }
    invariant @pieces[k].sections.size == (old @pieces)[k].sections.size
    invariant @bed.mass() + @pieces[k].cover() == old @bed.mass() + (old @pieces)[k].cover()
    invariant every done in 0..at { @pieces[k].sections[done].cover == 0 }

    @uncover(k, at)
  }

  piece = @pieces.remove(k)
  @supplied -= piece.sections.sum(Section.mass_with_cover)
}

// One piece has gone, and its cover is in the bed. The other pieces and the air are as they were.
pub spec fn has_only_lost(fire: Fire, was: Fire, k: Int) -> Bool {
  0 <= k < was.pieces.size
    and identical(fire.pieces[..], was.pieces[..k] + was.pieces[k + 1..])
    and identical(fire.air, was.air)
    and fire.load == was.load
    and fire.bucket == was.bucket
    and fire.bed.mass() == was.bed.mass() + was.pieces[k].cover()
    and fire.supplied == was.supplied - (was.pieces[k].mass_with_cover() - was.pieces[k].cover())
}

pub fn Fire.bodies(self) -> List<Body> { @pieces.map(Piece.body) }

// Puts each piece where its body has moved to.
pub fn Fire.follow(edit self, bodies: [Body]) {
  // However hard it's handled, moving wood neither breaks nor burns it.
  claim @pieces.size == old @pieces.size
  claim every k, piece in old @pieces { identical(@pieces[k].sections, piece.sections) }
  claim @cover() == old @cover()
  claim @ash() == old @ash() and @wood() == old @wood()

  for at in 0..@pieces.size { @pieces[at].pose = bodies[at].pose }
}

// Heats the air in a cell, as a match does.
pub fn Fire.kindle(edit self, cell: CellIndex, heat: F64) {
  @air.cells[cell].heat = max(@air.cells[cell].heat, heat)
}

pub fn Fire.freshen(edit self, cell: CellIndex, share: F64) { @air.freshen(cell, share) }

// Lets the wood, the flames and the air act on each other for one tick.
pub fn Fire.burn(edit self, draft: Draft, tick: Int, seconds: F64) {
  spec cells = old @air.cells
  spec pieces = old @pieces
  spec has_embers = any piece in pieces { could_glow(piece, cells, tick) }

  // Burning thins the pieces, but never parts them.
  claim @pieces.size == pieces.size
  claim every k, piece in pieces { @pieces[k].sections.size == piece.sections.size }
  claim every k, piece in pieces { @pieces[k].laid_at == piece.laid_at }
  claim @cover() == old @cover()
  claim @ash() >= old @ash() and @wood() <= old @wood()

  // Neither charcoal nor gas burns without both heat and oxygen, and nothing else makes smoke.
  claim every k, piece in pieces { piece_obeys(@pieces[k], piece, cells, tick) }
  claim every cell in 0..cell_count {
    @air.flames[cell] == 0.0 or could_flame(cell, cells, pieces, tick)
  }

  claim @air.cells.sum(smoke_in) <= cells.sum(smoke_in)
    or has_embers
    or any cell in 0..cell_count { could_flame(cell, cells, pieces, tick) }

  radiance = @radiance(tick)
  weather = Weather { draft, radiance, tick, seconds }
  for at in 0..@pieces.size {
    invariant @pieces.size == pieces.size
    invariant every later in at..@pieces.size { identical(@pieces[later], pieces[later]) }
    invariant every done in 0..at { piece_obeys(@pieces[done], pieces[done], cells, tick) }
    invariant every cell in 0..cell_count { @air.cells[cell].oxygen <= cells[cell].oxygen }
    invariant every cell in 0..cell_count {
      if @air.cells[cell].heat >= 340.0 { is_hot(cell, cells, pieces, tick) }
    }

    invariant @air.cells.sum(smoke_in) == cells.sum(smoke_in) or has_embers

    heating.expose(edit @pieces[at], edit @air, edit @bed, weather)
    heating.conduct(edit @pieces[at].sections, seconds)
  }

  @air.burn(seconds)
  @air.drift(draft, seconds)
  @bed.slump()
}

fn Fire.radiance(self, tick: Int) -> Radiance {
  var radiance = Radiance.of_flames(@air.flames)
  for piece in @pieces {
    axis = piece.pose.axis()
    for at, section in piece.sections {
      for side in Side.all {
        surface = heating.surface_of(piece, axis, at, side, tick)
        radiance.add_surface(
          cell_at(surface.at),
          surface.area,
          section.outer_heat(section.half(side)),
        )
      }
    }
  }

  radiance.spread()
  radiance
}

// Breaks each piece that gives way, and returns where the breaks were.
pub fn Fire.break_weak_pieces(edit self) -> List<Point> {
  claim every k, piece in old @pieces {
    piece.sections.any(section => section.has_too_little()) or identical(@pieces[k], piece)
  }

  claim every k, piece in old @pieces { is_left_part(@pieces[k], piece) }
  claim @pieces.size == old @pieces.size + result.size
  claim result.size == (old @pieces).count(gives_way)
  claim every k, piece in @pieces {
    piece.laid_at is none or (k < old @pieces.size and identical(piece, (old @pieces)[k]))
  }

  claim @cover() == old @cover()
  claim @ash() == old @ash() and @wood() == old @wood()

  var breaks = List<Point>()
  for k in 0..@pieces.size {
    invariant every later in k..old @pieces.size { identical(@pieces[later], (old @pieces)[later]) }
    invariant every done in 0..k { is_left_part(@pieces[done], (old @pieces)[done]) }

    at = @pieces[k].breaking_point() else continue
    breaks.push(@pieces[k].pose.to_world(point(@pieces[k].along(at), 0.0)))
    right = @pieces[k].break_at(at, @next_id)
    @pieces.push(right)
    @next_id += 1
  }

  breaks
}

spec fn gives_way(piece: Piece) -> Bool { piece.breaking_point() is not none }

// It's the whole piece if nothing gave way, and otherwise ends just beside the section that did.
spec fn is_left_part(part: Piece, whole: Piece) -> Bool {
  at = whole.breaking_point() else return identical(part, whole)
  joint = part.sections.size
  (joint == at or joint == at + 1)
    and joint < whole.sections.size
    and identical(part.sections[..], whole.sections[..joint])
}

// A coal that has burned right out falls into the bed as ash.
pub fn Fire.drop_spent_coals(edit self) {
  // No wood or charcoal is turned to ash without being burned.
  claim @pieces.sum(Piece.sound) == old @pieces.sum(Piece.sound)
  claim identical(@air, old @air) and @supplied == old @supplied
  claim every now: Int {
    if is_in_order(old @pieces, now) { is_in_order(@pieces, now) }
  }

  claim @cover() <= old @cover()
  claim @ash() == old @ash() and @wood() == old @wood()

  for at in reverse 0..@pieces.size {
    if not @pieces[at].is_spent() { continue }
    spent = @pieces.remove(at)
    @bed.add(spent.pose.at.x, spent.sections.sum(Section.mass_with_cover))
  }
}

// ## The shovel

// Takes up the ash at the blade, as far as there's room for it.
pub fn Fire.dig(edit self, blade: Point) {
  claim identical(self, Fire { ..old self, bed: @bed, load: @load }) and @load >= old @load

  if not (firebox.left <= blade.x <= firebox.right) { return }
  middle = cell_at(blade) % firebox.columns
  for column in max(middle - blade_columns, 0)..min(middle + blade_columns + 1, firebox.columns) {
    if shovel.reaches_ash(blade.y, @bed.depth(column)) {
      @load += @bed.dig(column, full_load - @load)
    }
  }
}

pub fn Fire.fill_bucket(edit self) {
  claim identical(self, Fire { ..old self, load: 0, bucket: old @bucket + old @load })

  @bucket += @load
  @load = 0
}

// Lets the load fall, from a place that's the middle of its fall. It covers what it can of the
// sections beneath, and the rest joins the bed.
pub fn Fire.tip(edit self, from: Point) {
  claim has_only_moved_ash(self, old self) and @load == 0 and @bucket == old @bucket
  claim @cover() + @bed.mass() == old @cover() + old @bed.mass() + old @load
  claim @ash() == old @ash() and @wood() == old @wood()

  for (k, at) in @bare_sections_beneath(from) {
    if @load < cover_mass { break }
    @pieces[k].sections[at].cover += cover_mass
    @load -= cover_mass
  }

  @bed.scatter(from.x, shovel.spread, @load)
  @load = 0
}

// Each is a piece's place in the list and a section's in the piece. The highest come first.
fn Fire.bare_sections_beneath(self, from: Point) -> List<(Int, Int)> {
  var found = List<(Int, Int)>()
  for k, piece in @pieces {
    for at, section in piece.sections {
      middle = piece.middle_of(at)
      is_beneath =
        (middle.x - from.x).abs() <= shovel.spread and middle.y + section.knot().radius >= from.y
      if is_beneath and not section.is_covered() { found.push((k, at)) }
    }
  }

  found.sort_by(((k, at)) => @pieces[k].middle_of(at).y)
  found
}

// Drops a section's cover into the bed.
pub fn Fire.uncover(edit self, k: Int, at: Int) {
  claim has_only_moved_ash(self, old self) and @load == old @load and @bucket == old @bucket
  claim @pieces[k].sections[at].cover == 0 and @cover() <= old @cover()
  claim @ash() == old @ash() and @wood() == old @wood()

  @bed.add(@pieces[k].middle_of(at).x, @pieces[k].sections[at].cover)
  @pieces[k].sections[at].cover = 0
}

// The air is as it was, and each piece is where it was and as it was, but for its cover.
pub spec fn has_only_moved_ash(fire: Fire, was: Fire) -> Bool {
  identical(fire.air, was.air)
    and fire.supplied == was.supplied
    and fire.pieces.size == was.pieces.size
    and every k, piece in was.pieces { is_same_but_for_cover(fire.pieces[k], piece) }
}

spec fn is_same_but_for_cover(piece: Piece, was: Piece) -> Bool {
  identical(piece.pose, was.pose)
    and piece.sections.size == was.sections.size
    and every at, section in was.sections {
      identical(piece.sections[at], Section { ..section, cover: piece.sections[at].cover })
    }
}
