// The line under the title. It follows the fire's mood, but slowly enough to be read.
import ./hearth { Hearth, steps_a_second }
import ./mood { Mood, has_enough_embers }

// A new caption has no line, so its first one goes up at once.
pub type Caption { pub readonly line: Mood? = none, steps_up: Int = 0 }

pub fn Caption.new() -> Caption { Caption {} }

// Chooses the line for a frame that's this many steps after the last one.
pub fn Caption.follow(edit self, hearth: Hearth, steps: Size) {
  spec was = old @line
  spec has_been_read = old @steps_up + steps > 3 * steps_a_second
  spec has_first_wood = was == Mood.empty and hearth.fire.supplied > 0
  spec is_false_promise = was == Mood.glowing and not has_enough_embers(hearth.fire)

  claim if @line == Mood.glowing { has_enough_embers(hearth.fire) }
  claim @line == was or was is none or has_been_read or has_first_wood or is_false_promise
  claim @steps_up == (if @line == was { old @steps_up + steps } else { 0 })

  @steps_up += steps
  mood = Mood.of(hearth.fire, was: @line else :cold)
  if @line != mood {
    @line = mood
    @steps_up = 0
  }
}
