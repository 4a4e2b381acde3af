// Everything that the page shows: the fire, the hand that tends it, the sparks and the caption.
import ./caption { Caption, is_out }
import ./hand { Gesture, Hand }
import ./hearth { Hearth, corner, steps_a_second }
import ./mood { Mood, has_enough_embers }
import ./sparks { Sparks }

// Other modules can't change the hearth, so no time passes in it that the caption doesn't count.
pub type World {
  pub readonly hearth: Hearth,
  pub readonly hand: Hand = Hand(),
  pub readonly sparks: Sparks = Sparks(),
  pub readonly caption: Caption = Caption(),
  pub shows_air: Bool = false,
}

// The page opens on a good stack that has just been lit.
pub fn World.new() -> World {
  var world = World { hearth: Hearth.laid() }
  world.hearth.strike_match(corner)
  for _ in 0..steps_a_second * 6 { world.step() }
  world
}

pub fn World.make(edit self, gesture: Gesture) {
  spec lays_wood = gesture == :release and old @hand.tool is :log | :round | :kindling
  spec strikes_match = gesture == :press and old @hand.tool == :matches and old @hand.at is not none

  claim identical(@caption, old @caption) and @hearth.steps == old @hearth.steps
  claim lays_wood or @hearth.fire.supplied == old @hearth.fire.supplied
  claim @hearth.fire.bucket >= old @hearth.fire.bucket
  claim @hearth.fire.ash() == old @hearth.fire.ash()
  claim lays_wood or @hearth.fire.wood() == old @hearth.fire.wood()
  claim if strikes_match {
    @hearth.steps_since_match == 0
  } else {
    @hearth.steps_since_match == old @hearth.steps_since_match
  }

  @hand.make(gesture, edit @hearth)
}

pub fn World.set_damper(edit self, opening: F64) {
  claim identical(@caption, old @caption) and @hearth.steps == old @hearth.steps
  claim identical(@hearth.fire, old @hearth.fire)

  @hearth.set_damper(opening)
}

pub fn World.take_back(edit self) {
  claim identical(self, World { ..old self, hearth: @hearth })
  claim @hearth.steps == old @hearth.steps
    and @hearth.steps_since_match == old @hearth.steps_since_match
  claim @hearth.fire.supplied <= old @hearth.fire.supplied
  claim @hearth.fire.wood() <= old @hearth.fire.wood()

  @hearth.take_back()
}

// Replaces the fire, along with what was being said about it. The tools stay where they are.
pub fn World.start_over(edit self, take hearth: Hearth) {
  claim @caption.line is none and @hearth.steps == hearth.steps
  claim identical(@hearth.fire, hearth.fire) and identical(@hearth.draft, hearth.draft)
  claim identical(@hand, old @hand) and identical(@hearth.bellows.at, old @hearth.bellows.at)

  nozzle = @hearth.bellows.at
  @hearth = hearth
  @hearth.bellows.at = nozzle
  @caption = Caption()
}

// Moves on to the next frame.
pub fn World.advance(edit self, steps: Size) {
  spec was = old @caption.line
  spec steps_up = old @caption.steps_up + steps

  claim @hearth.steps == old @hearth.steps + steps
  claim @hearth.fire.supplied == old @hearth.fire.supplied
  claim @hearth.fire.load == old @hearth.fire.load
    and @hearth.fire.bucket == old @hearth.fire.bucket
  claim @hearth.fire.ash() >= old @hearth.fire.ash()
  claim @hearth.fire.wood() <= old @hearth.fire.wood()
  claim if @caption.line == Mood.glowing { has_enough_embers(@hearth.fire) }

  // A fire that's out doesn't turn to dying within five seconds of a match, even one that no frame
  // saw alight.
  claim if is_out(was) and @caption.line == Mood.dying {
    @hearth.lit_match is none
      and (if @hearth.steps_since_match is some(since) { since > 5 * steps_a_second })
      and (if old @hearth.lit_match is not none { steps > 5 * steps_a_second })
  }

  // A line is kept for over three seconds of the hearth's own time.
  claim @caption.line is not none
  claim @caption.line == was
    or was is none
    or steps_up > 3 * steps_a_second
    or (was == Mood.empty and not mood.has_only_gas(@hearth.fire))
    or (was == Mood.glowing and not has_enough_embers(@hearth.fire))
  claim @caption.steps_up == (if @caption.line == was { steps_up } else { 0 })

  for step in 0..steps {
    invariant if old @hearth.lit_match is not none {
      @hearth.steps_since_match is some(since) and since <= step
    }

    @step()
  }

  @caption.follow(@hearth, steps)
}

fn World.step(edit self) {
  @hearth.step()
  @sparks.step(@hearth)
}
