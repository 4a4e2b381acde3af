// The whole simulation: the fire, the draft through it, and the stack that it stands in.
import ./bellows { Bellows }
import ./body { Body, Disc, Pose }
import ./contacts
import ./draft { Draft }
import ./fire { Fire }
import ./firebox { Point, point }
import ./matches { Match }
import ./piece { Piece }
import ./shovel { Spill, bucket_rim }
import ./stack { Grip, Stack }
import ./woodpile { Wood }

pub const steps_a_second = 60
pub const step_seconds = 1.0 / F64(steps_a_second)

// Wood moves at every step, and the air and the burning at every second one, which is a tick.
pub const tick_seconds = 2.0 * step_seconds

// No tool goes above this, and nor does the middle of new wood.
pub const highest_reach = 6.0

const steps_to_take_back = 30 * steps_a_second

const poker_radius = 1.1

// No piece of wood has this id.
const poker_id = 0

// `tip` is where the poker has got to, on its way to `goal`.
pub type Hold = nothing | tongs(Grip) | poker(tip: Pose, goal: Point)

// `breaks` is where wood broke in the last step. `steps_since_match` is how long ago the last match
// went out. It's 0 while one burns, and none until one is struck.
pub type Hearth {
  pub readonly fire: Fire = Fire(),
  pub readonly draft: Draft = Draft(),
  pub readonly lit_match: Match? = none,
  pub readonly steps_since_match: Int? = none,
  pub readonly breaks: List<Point> = [],
  pub readonly spills: List<Spill> = [],
  pub readonly hold: Hold = :nothing,
  pub bellows: Bellows = Bellows {},
  pub readonly steps: Int = 0,
  stack: Stack = Stack(),
}
  claim @lit_match is none or @steps_since_match == 0
  claim fire.is_in_order(@fire.pieces, @steps)

pub fn Hearth.new() -> Hearth { Hearth {} }

// Kindling between two rounds, with logs bridged over it so that air can get in underneath.
const good_stack: List<(Wood, F64, F64, F64)> = [
  (:round, 18.3, 41.0, 0.0),
  (:round, 47.7, 41.0, 1.0),
  (:kindling, 32.0, 43.0, 0.0),
  (:kindling, 29.0, 41.0, 0.3),
  (:kindling, 37.0, 40.0, -0.2),
  (:kindling, 30.0, 39.0, 0.1),
  (:log, 33.0, 35.0, 0.0),
  (:round, 43.0, 29.0, 2.0),
  (:kindling, 29.0, 31.0, 0.0),
  (:log, 31.0, 25.0, -0.3),
]

// The corner of that stack's kindling.
pub const corner = point(25.0, 44.0)

pub fn Hearth.laid() -> Hearth {
  claim every piece in result.fire.pieces { piece.laid_at is none }

  var hearth = Hearth()
  for (wood, x, y, angle) in good_stack {
    _ = hearth.lay(wood, Pose { at: point(x, y), angle })
    for _ in 0..steps_a_second / 2 { hearth.settle() }
  }

  hearth
}

pub fn Hearth.seconds(self) -> F64 { F64(@steps) * step_seconds }

// Lays new wood as near to a pose as it fits, and returns false if there's no room. Only
// wood that's laid by hand can be taken back.
pub fn Hearth.lay(edit self, wood: Wood, pose: Pose, is_by_hand: Bool = false) -> Bool {
  fitted = @room_for(wood, pose) else return false
  @fire.lay(wood, fitted.pose, laid_at: if is_by_hand { @steps } else { none })
  true
}

// The next piece of this wood, moved in from the walls and the top, and lifted until it touches
// nothing.
pub fn Hearth.room_for(self, wood: Wood, pose: Pose) -> Piece? {
  var piece = woodpile.fetch(wood, @fire.next_id, pose)
  (low, high) = piece.body().corners()
  highest = max(firebox.top - low.y, highest_reach)
  piece.pose.at.x = pose.at.x.clamp(firebox.left - low.x, firebox.right - high.x)
  piece.pose.at.y = pose.at.y.clamp(highest, contacts.grate_y)
  bodies = @fire.bodies()
  while piece.pose.at.y >= highest {
    if contacts.is_clear(piece.body(), bodies) { return piece }
    piece.pose.at.y -= 0.5
  }

  none
}

// ## Taking wood back

// The hand laid it within the last 30 seconds, and it hasn't broken.
spec fn Hearth.could_take_back(self, piece: Piece) -> Bool {
  piece.laid_at is some(step) and @steps - step <= 30 * 60
}

// Where the piece that would be taken is in the fire's list.
pub fn Hearth.next_to_take_back(self) -> Int? {
  claim (result is none) == (every piece in @fire.pieces { not @could_take_back(piece) })
  claim if result is some(k) {
    0 <= k < @fire.pieces.size
      and @could_take_back(@fire.pieces[k])
      and (every later in k + 1..@fire.pieces.size { not @could_take_back(@fire.pieces[later]) })
      and every piece in @fire.pieces {
        if piece.laid_at is some(step) and @fire.pieces[k].laid_at is some(latest) {
          step <= latest
        }
      }
  }

  @fire.pieces.find_last_where(
    piece => piece.laid_at is some(step) and @steps - step <= steps_to_take_back
  )
}

pub fn Hearth.take_back(edit self) {
  spec was = old self

  claim if was.next_to_take_back() is some(k) {
    fire.has_only_lost(@fire, was.fire, k)
      and if was.hold is :tongs(grip) and grip.id == was.fire.pieces[k].id {
        @hold is :nothing
      } else {
        identical(@hold, was.hold)
      }
  } else {
    identical(self, was)
  }

  claim identical(self, Hearth { ..was, fire: @fire, hold: @hold, spills: @spills })

  k = @next_to_take_back() else return
  if @hold is :tongs(grip) and grip.id == @fire.pieces[k].id { @hold = :nothing }
  for at in 0..@fire.pieces[k].sections.size { @spill_cover(k, at) }
  @fire.take_out(k)
}

// ## Tools

pub fn Hearth.strike_match(edit self, at: Point, is_held: Bool = false) {
  @lit_match = Match { at, is_held }
  @steps_since_match = 0
}

// From shut at 0.0 to open at 1.0.
pub fn Hearth.set_damper(edit self, opening: F64) { @draft.set_damper(opening) }

// Closes the tongs on the nearest piece, if there's one near enough.
pub fn Hearth.grab(edit self, at: Point) {
  jaws = Disc { center: at, radius: 1.5 }
  bodies = @fire.bodies()
  nearest = bodies.min_by(body => body.gap_to(jaws)) else return
  if nearest.gap_to(jaws) > 0.0 { return }
  local = nearest.disc_near(nearest.pose.to_local(at).x).center
  @hold = :tongs(Grip { id: nearest.id, local, goal: at, angle: nearest.pose.angle })
  @shed_cover((piece, _) => piece.id == nearest.id)
}

// The jab itself knocks whatever it lands on.
pub fn Hearth.thrust_poker(edit self, at: Point) {
  var bodies = @fire.bodies()
  for edit body in bodies {
    if is_poked(body, at) { body.pose.jolt = 1.0 }
  }

  @fire.follow(bodies)
  @hold = :poker(tip: Pose { at }, goal: at)
  @shed_at_poker()
}

fn is_poked(body: Body, tip: Point) -> Bool {
  body.gap_to(Disc { center: tip, radius: poker_radius }) < 0.5
}

fn Hearth.shed_at_poker(edit self) {
  :poker(tip, _) = @hold else return
  at = tip.at
  @shed_cover((piece, _) => is_poked(piece.body(), at))
}

// Uncovers each section that's disturbed, given its piece and its middle.
fn Hearth.shed_cover(edit self, is_disturbed: fn(Piece, Point) -> Bool) {
  claim @fire.cover() <= old @fire.cover()
  claim @fire.ash() == old @fire.ash() and @fire.wood() == old @fire.wood()

  for k in 0..@fire.pieces.size {
    for at in 0..@fire.pieces[k].sections.size {
      if @fire.pieces[k].sections[at].cover == 0 { continue }
      if not is_disturbed(@fire.pieces[k], @fire.pieces[k].middle_of(at)) { continue }
      @spill_cover(k, at)
      @fire.uncover(k, at)
    }
  }
}

// Shows a section's cover falling.
fn Hearth.spill_cover(edit self, k: Int, at: Int) {
  (from, mass) = (@fire.pieces[k].middle_of(at), @fire.pieces[k].sections[at].cover)
  @spill(Spill { from, middle: from.x, reach: 2.0, to: firebox.floor, mass })
}

// Drags the shovel along a line, half a cell at a time.
pub fn Hearth.dig(edit self, from: Point, to: Point) {
  nudges = ((to - from).length() * 2.0).to_int_clamped(0, 10_000) + 1
  for nudge in 0..=nudges { @fire.dig(from + (to - from) * (F64(nudge) / F64(nudges))) }
}

pub fn Hearth.fill_bucket(edit self, from: Point) {
  @spill(Spill { from, middle: bucket_rim.x, reach: 2.5, to: bucket_rim.y, mass: @fire.load })
  @fire.fill_bucket()
}

pub fn Hearth.tip_shovel(edit self, from: Point) {
  fall = shovel.fall_from(from)
  @spill(Spill { from, middle: fall.x, reach: shovel.spread, to: firebox.floor, mass: @fire.load })
  @fire.tip(fall)
}

fn Hearth.spill(edit self, spill: Spill) {
  if spill.mass > 0 { @spills.push(spill) }
}

// Moves whichever tool is in hand.
pub fn Hearth.reach_for(edit self, at: Point) {
  @bellows.at = at
  if edit @lit_match is some(lit) and lit.is_held { lit.at = at }
  match edit @hold {
    :nothing => {}
    :tongs(grip) => grip.goal = at
    :poker(_, goal) => goal = at
  }
}

pub fn Hearth.let_go(edit self) {
  @hold = :nothing
  @bellows.pump(false)
  if edit @lit_match is some(lit) { lit.is_held = false }
}

// Where the tongs or the poker really are, which may be short of where they're wanted.
pub fn Hearth.held_point(self) -> Point? {
  match @hold {
    :nothing => none
    :tongs(grip) =>
      (try @fire.pieces.first_where(piece => piece.id == grip.id)).pose.to_world(grip.local)
    :poker(tip, _) => tip.at
  }
}

// ## Time passing

pub fn Hearth.step(edit self) {
  claim @steps == old @steps + 1 and @fire.supplied == old @fire.supplied
  claim @fire.load == old @fire.load and @fire.bucket == old @fire.bucket
  claim @fire.cover() <= old @fire.cover()
  claim @fire.ash() >= old @fire.ash() and @fire.wood() <= old @fire.wood()
  claim if old @steps_since_match is some(since) and old @lit_match is none {
    @steps_since_match == since + 1
  } else {
    @steps_since_match == old @steps_since_match
  }

  @steps += 1
  if @lit_match is none {
    @steps_since_match = @steps_since_match.map(since => since + 1)
  }

  @settle()
  @shed_at_poker()
  @breaks.clear()
  for edit spill in @spills { spill.seconds += step_seconds }
  @spills.retain(spill => spill.seconds < shovel.spill_seconds)
  if @steps % 2 == 0 { @tick() }
}

// While the poker is in the fire, its tip is one more body.
fn Hearth.settle(edit self) {
  var bodies = @fire.bodies()
  grip: Grip? = match @hold {
    :nothing => none
    :tongs(held) => held
    :poker(tip, goal) => {
      bodies.push(Body { ..Body.ball(poker_id, tip, poker_radius), roughness: 0.1 })
      Grip { id: poker_id, local: point(0.0, 0.0), goal }
    }
  }

  // Ash is soft, so coals sink halfway into it.
  ground = @fire.bed.depths().map(depth => firebox.floor - depth * 0.5)
  @stack.step(edit bodies, ground, grip, step_seconds)
  @fire.follow(bodies)
  if edit @hold is :poker(tip, _) { tip = bodies[bodies.size - 1].pose }
}

fn Hearth.tick(edit self) {
  claim @fire.cover() <= old @fire.cover()
  claim @fire.ash() >= old @fire.ash() and @fire.wood() <= old @fire.wood()

  bodies = @fire.bodies()
  if edit @lit_match is some(lit) { lit.burn(edit @fire, bodies, tick_seconds) }
  if @lit_match is some(lit) and lit.seconds_left <= 0.0 { @lit_match = none }

  @draft.coast(tick_seconds)
  @fire.air.stir(edit @draft, @seconds(), tick_seconds)
  @draft.obstruct(bodies, tick_seconds)
  @bellows.blow(edit @fire, edit @draft, tick_seconds)
  blowing = copy @bellows
  @shed_cover((_, middle) => blowing.is_blasting(middle))
  @draft.narrow(@fire.bed.airway())
  @draft.balance()

  @fire.burn(@draft, @steps / 2, tick_seconds)
  @breaks = @fire.break_weak_pieces()
  @fire.drop_spent_coals()
  @drop_if_broken(bodies)
}

// The tongs lose a piece that has broken or burned away since it was one of these bodies.
fn Hearth.drop_if_broken(edit self, before: [Body]) {
  :tongs(grip) = @hold else return
  was = before.first_where(body => body.id == grip.id)?.knots.size
  if not @fire.pieces.any(piece => piece.id == grip.id and was == piece.sections.size) {
    @hold = :nothing
  }
}
