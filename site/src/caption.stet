// The line under the title. It follows the fire's mood, but slowly enough to be read.
import ./fire { Fire }
import ./hearth { Hearth, steps_a_second }
import ./mood { Mood, has_enough_embers }

// A frame can fall anywhere between two steps, so three seconds takes one step more.
const steps_to_read = 3 * steps_a_second + 1

// Flames die down between puffs, so they're remembered for as long as slow pumping takes.
const steps_between_puffs = 2 * steps_a_second

// The flames at one of the hearth's steps, while the bellows were at work.
data Flare { step: Int, flames: F64 }

// `line` is what's shown, and may lag behind `mood`. A new caption has none, so its first line goes
// up at once.
pub type Caption {
  pub readonly line: Mood? = none,
  steps_up: Int = 0,
  mood: Mood = :cold,
  flares: List<Flare> = [],
}

pub fn Caption.new() -> Caption { Caption {} }

// Chooses the line for a frame that's this many steps after the last one.
pub fn Caption.follow(edit self, hearth: Hearth, steps: Size) {
  spec was = old @line
  spec has_been_read = old @steps_up + steps > 3 * steps_a_second
  spec has_first_wood = was == Mood.empty and hearth.fire.supplied > 0
  spec is_false_promise = was == Mood.glowing and not has_enough_embers(hearth.fire)

  claim if @line == Mood.glowing { has_enough_embers(hearth.fire) }
  claim @line == was or was is none or has_been_read or has_first_wood or is_false_promise
  claim @steps_up == (if @line == was { old @steps_up + steps } else { 0 })
  claim if was is none or was == Mood.empty or has_been_read {
    @line == @mood or (@mood == :glowing and was != Mood.glowing and @line == Mood.dying)
  }

  @steps_up += steps
  @note_flares(hearth)
  @mood =
    Mood.of(hearth.fire, was: @mood, fanned: @flares.map(flare => flare.flames).max() else 0.0)
  wanted = @wanted(hearth.fire)
  if @line != wanted and @may_change(hearth.fire) {
    @line = wanted
    @steps_up = 0
  }
}

// A promise is only begun if it should stay true for long enough to be read.
fn Caption.wanted(self, fire: Fire) -> Mood {
  is_new_promise = @mood == :glowing and @line != Mood.glowing
  if is_new_promise and not mood.has_embers_to_spare(fire) { :dying } else { @mood }
}

fn Caption.note_flares(edit self, hearth: Hearth) {
  @flares.retain(flare => hearth.steps - flare.step < steps_between_puffs)
  if hearth.bellows.is_working() {
    @flares.push(Flare { step: hearth.steps, flames: hearth.fire.air.flames.sum() })
  }
}

fn Caption.may_change(self, fire: Fire) -> Bool {
  line = @line else return true
  line == :empty
    or (line == :glowing and not mood.could_light_wood(fire))
    or @steps_up >= steps_to_read
}
