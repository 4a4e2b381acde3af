// Everything that the page shows: the fire, the hand that tends it, and the sparks.
import ./hand { Gesture, Hand }
import ./hearth { Hearth, corner, steps_a_second }
import ./sparks { Sparks }

pub type World {
  pub hearth: Hearth,
  pub readonly hand: Hand = Hand(),
  pub readonly sparks: Sparks = Sparks(),
  pub shows_air: Bool = false,
}

// The page opens on a good stack that has just been lit.
pub fn World.new() -> World {
  var world = World { hearth: Hearth.laid() }
  world.hearth.strike_match(corner)
  for _ in 0..steps_a_second * 6 { world.step() }
  world
}

pub fn World.make(edit self, gesture: Gesture) { @hand.make(gesture, edit @hearth) }

pub fn World.step(edit self) {
  @hearth.step()
  @sparks.step(@hearth)
}
