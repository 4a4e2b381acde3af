// The whole simulation: the fire, the draft through it, and the stack that it stands in.
import ./bellows { Bellows }
import ./body { Pose }
import ./draft { Draft }
import ./fire { Fire }
import ./firebox { Point, cell_at, point }
import ./piece { Piece }
import ./contacts
import ./stack { Grip, Stack }
import ./woodpile { Wood }

pub const steps_a_second = 60
pub const step_seconds = 1.0 / 60.0

// Wood moves at every step, and the air and the burning at every second one, which is a tick.
pub const tick_seconds = 2.0 * step_seconds

const highest_laying = 6.0
const match_heat = 950.0
const match_seconds = 7.0

pub data Match { at: Point, seconds_left: F64 = match_seconds }

// `breaks` is where wood broke in the last step.
pub type Hearth {
  pub readonly fire: Fire = Fire(),
  pub readonly draft: Draft = Draft(),
  pub readonly lit_match: Match? = none,
  pub readonly breaks: List<Point> = [],
  pub bellows: Bellows = Bellows {},
  pub readonly steps: Int = 0,
  stack: Stack = Stack(),
}

pub fn Hearth.new() -> Hearth { Hearth {} }

// Kindling between two rounds, with logs bridged over it so that air can get in underneath.
const good_stack: List<(Wood, F64, F64, F64)> = [
  (:round, 18.3, 41.0, 0.0),
  (:round, 47.7, 41.0, 1.0),
  (:kindling, 32.0, 43.0, 0.0),
  (:kindling, 29.0, 41.0, 0.3),
  (:kindling, 37.0, 40.0, -0.2),
  (:kindling, 30.0, 39.0, 0.1),
  (:log, 33.0, 35.0, 0.0),
  (:round, 43.0, 29.0, 2.0),
  (:kindling, 29.0, 31.0, 0.0),
  (:log, 31.0, 25.0, -0.3),
]

// The corner of that stack's kindling.
pub const corner = point(25.0, 44.0)

pub fn Hearth.laid() -> Hearth {
  var hearth = Hearth()
  for (wood, x, y, angle) in good_stack {
    _ = hearth.lay(wood, Pose { at: point(x, y), angle })
    for _ in 0..steps_a_second / 2 { hearth.settle() }
  }

  hearth
}

pub fn Hearth.seconds(self) -> F64 { F64(@steps) * step_seconds }

// Lays new wood as near to a pose as it fits, and returns false if there's no room.
pub fn Hearth.lay(edit self, wood: Wood, pose: Pose) -> Bool {
  fitted = @room_for(wood, pose) else return false
  @fire.lay(wood, fitted.pose)
  true
}

// The next piece of this wood, moved in from the walls and lifted until it touches nothing.
pub fn Hearth.room_for(self, wood: Wood, pose: Pose) -> Piece? {
  var piece = woodpile.fetch(wood, @fire.next_id, pose)
  reach = piece.length() / 2.0 * pose.axis().x.abs() + wood.radius
  piece.pose.at.x = pose.at.x.clamp(firebox.left + reach, firebox.right - reach)
  piece.pose.at.y = min(pose.at.y, contacts.grate_y)
  bodies = @fire.bodies()
  while piece.pose.at.y > highest_laying {
    if contacts.is_clear(piece.body(), bodies) { return piece }
    piece.pose.at.y -= 0.5
  }

  none
}

pub fn Hearth.strike_match(edit self, at: Point) { @lit_match = Match { at } }

// From shut at 0.0 to open at 1.0.
pub fn Hearth.set_damper(edit self, opening: F64) { @draft.set_damper(opening) }

pub fn Hearth.step(edit self) {
  @steps += 1
  @settle()
  @breaks.clear()
  if @steps % 2 == 0 { @tick() }
}

fn Hearth.settle(edit self) {
  var bodies = @fire.bodies()

  // Ash is soft, so coals sink halfway into it.
  ground = @fire.bed.depths().map(depth => firebox.floor - depth * 0.5)
  @stack.step(edit bodies, ground, none, step_seconds)
  @fire.follow(bodies)
}

fn Hearth.tick(edit self) {
  @burn_match()
  @draft.coast(tick_seconds)
  @fire.air.stir(edit @draft, @seconds(), tick_seconds)
  @draft.obstruct(@fire.bodies(), tick_seconds)
  @bellows.blow(edit @fire, edit @draft, tick_seconds)
  @draft.balance()
  @fire.burn(@draft, @steps / 2, tick_seconds)
  @breaks = @fire.break_weak_pieces()
  @fire.drop_spent_coals()
}

fn Hearth.burn_match(edit self) {
  lit = @lit_match else return
  for x in -1..=1 {
    for y in -2..=0 {
      @fire.kindle(cell_at(lit.at + point(F64(x), F64(y))), match_heat)
    }
  }

  seconds_left = lit.seconds_left - tick_seconds
  @lit_match = if seconds_left > 0.0 { Match { at: lit.at, seconds_left } } else { none }
}
