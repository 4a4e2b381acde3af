// Everything that the page shows: the fire, the hand that tends it, the sparks and the caption.
import ./caption { Caption }
import ./hand { Gesture, Hand }
import ./hearth { Hearth, corner, steps_a_second }
import ./mood { Mood, has_enough_embers }
import ./sparks { Sparks }

pub type World {
  pub hearth: Hearth,
  pub readonly hand: Hand = Hand(),
  pub readonly sparks: Sparks = Sparks(),
  pub readonly caption: Caption = Caption(),
  pub shows_air: Bool = false,
}

// The page opens on a good stack that has just been lit.
pub fn World.new() -> World {
  var world = World { hearth: Hearth.laid() }
  world.hearth.strike_match(corner)
  for _ in 0..steps_a_second * 6 { world.step() }
  world
}

pub fn World.make(edit self, gesture: Gesture) { @hand.make(gesture, edit @hearth) }

// Replaces the fire, along with what was being said about it.
pub fn World.start_over(edit self, take hearth: Hearth) {
  @hearth = hearth
  @caption = Caption()
}

// Moves on to the next frame.
pub fn World.advance(edit self, steps: Size) {
  claim if @caption.line == Mood.glowing { has_enough_embers(@hearth.fire) }

  for _ in 0..steps { @step() }
  @caption.follow(@hearth, steps)
}

fn World.step(edit self) {
  @hearth.step()
  @sparks.step(@hearth)
}
