// The line under the title. It follows the fire's mood, but slowly enough to be read.
import ./fire { Fire }
import ./hearth { Hearth, steps_a_second }
import ./mood { Mood, has_clear_flames, has_enough_embers }

// A frame can fall anywhere between two steps, so three seconds takes one step more.
const steps_to_read = 3 * steps_a_second + 1

// A mood that passes in less time than this gets no line, which would outstay it.
const steps_to_be_sure = steps_a_second

// Flames die down between puffs, so they're remembered for as long as slow pumping takes.
const steps_between_puffs = 2 * steps_a_second

// Wood that a match has heated looks like dying embers, until it catches or cools.
const steps_to_catch = 5 * steps_a_second

// The flames at one of the hearth's steps, while the bellows were at work.
data Flare { step: Int, flames: F64 }

// `line` is what's shown, and `steps_up` is how long it has been. `due` is the same line, except
// while "dying" is waiting on a match. `steps_behind` is how long a line other than `due` has been
// wanted, so that wait doesn't count toward a line for a flicker. A new caption has no line, so its
// first one goes up at once.
pub type Caption {
  pub readonly line: Mood? = none,
  pub readonly steps_up: Int = 0,
  due: Mood? = none,
  steps_behind: Int = 0,
  mood: Mood = :cold,
  flares: List<Flare> = [],
}
  claim @due == @line or (is_cold(@line) and @due == Mood.dying and @steps_up >= steps_to_read)

fn is_cold(line: Mood?) -> Bool { line is some(:cold | :no_kindling) }

pub spec fn is_out(line: Mood?) -> Bool { line is some(:cold | :no_kindling | :spent) }

pub fn Caption.new() -> Caption { Caption {} }

// Chooses the line for a frame that's this many steps after the last one.
pub fn Caption.follow(edit self, hearth: Hearth, steps: Size) {
  spec was = old @line
  spec has_been_read = old @steps_up + steps > 3 * steps_a_second
  spec is_overdue = has_been_read and old @steps_behind + steps >= steps_a_second
  spec has_first_wood = was == Mood.empty and not mood.has_only_gas(hearth.fire)
  spec is_false_promise = was == Mood.glowing and not has_enough_embers(hearth.fire)

  claim @line is not none
  claim if @line == Mood.glowing { has_enough_embers(hearth.fire) }
  claim if @line == Mood.banked and was != Mood.banked { mood.has_banked_embers(hearth.fire) }
  claim if @line != was and hearth.fire.bed.is_choking {
    @line is not some(:burning | :blazing)
      and not (@line == Mood.smothered and hearth.draft.damper == 1.0)
  }

  claim if @line != was and @line is some(:cold | :no_kindling) {
    mood.has_fresh_air(hearth.fire) and (@line == Mood.cold) == mood.has_kindling(hearth.fire)
  }

  claim if @line == Mood.choked and was != Mood.choked { hearth.fire.bed.is_choking }
  claim @line == was or was is none or has_been_read or has_first_wood or is_false_promise
  claim @steps_up == (if @line == was { old @steps_up + steps } else { 0 })
  claim if was is none or was == Mood.empty or is_overdue { @is_up_to_date(was, hearth) }
  claim @is_up_to_date(was, hearth) or @steps_behind == old @steps_behind + steps

  // A fire that's out doesn't turn to dying while a match burns, or for five seconds after.
  claim if is_out(was) and @line == Mood.dying {
    hearth.lit_match is none
      and (if hearth.steps_since_match is some(since) { since > 5 * steps_a_second })
  }

  // A promise goes up in air that has 30% of the room's oxygen, and isn't stifled until that's
  // under 27%. So air that wanders about one limit can't swing the line.
  claim if @line == Mood.glowing and was != Mood.glowing { mood.has_fresh_air(hearth.fire) }
  claim if was == Mood.glowing and mood.has_air_to_glow(hearth.fire) {
    @line != Mood.smothered and not (@line == Mood.banked and has_enough_embers(hearth.fire))
  }

  // Over clear flames, "smothered" never goes up. If it's up already, its time is running out.
  claim if @line == Mood.smothered and has_clear_flames(hearth.fire) {
    was == Mood.smothered and not is_overdue and @steps_behind == old @steps_behind + steps
  }

  @steps_up += steps
  @judge(hearth)
  wanted = @wanted(hearth)
  @steps_behind = if @due == wanted { 0 } else { @steps_behind + steps }
  if @due != wanted and not @may_change(hearth.fire) { return }
  @due = wanted
  @steps_behind = 0

  is_too_soon = is_cold(@line) and wanted == :dying and may_be_catching(hearth)
  if @line != wanted and not is_too_soon {
    @line = wanted
    @steps_up = 0
  }
}

// The line is the mood's, unless a new promise is being held back, or "dying" waits on a match.
spec fn Caption.is_up_to_date(self, was: Mood?, hearth: Hearth) -> Bool {
  is_waiting = is_out(was)
    and @line == mood.when_cold(hearth.fire)
    and hearth.steps_since_match is some(since)
    and since <= 5 * steps_a_second
  @line == @mood
    or (@mood == :glowing and was != Mood.glowing and @line is some(:dying | :banked))
    or (is_waiting and @mood is :dying | :glowing)
}

fn may_be_catching(hearth: Hearth) -> Bool {
  hearth.steps_since_match is some(since) and since <= steps_to_catch
}

fn Caption.judge(edit self, hearth: Hearth) {
  @flares.retain(flare => hearth.steps - flare.step < steps_between_puffs)
  if hearth.bellows.is_working() {
    @flares.push(Flare { step: hearth.steps, flames: hearth.fire.air.flames.sum() })
  }

  // A blaze that dips for an instant needn't start over while its line is still up.
  last_mood = if @line == Mood.blazing { Mood.blazing } else { @mood }
  fanned = @flares.map(flare => flare.flames).max() else 0.0
  is_open = hearth.draft.damper == 1.0
  @mood = Mood.of(hearth.fire, last_mood: last_mood, fanned: fanned, line: @line, is_open: is_open)
}

// "Dying" waits on a match under the cold line that suits the fire, so that has to go up first.
fn Caption.wanted(self, hearth: Hearth) -> Mood {
  told = @mood_to_tell(hearth.fire)
  was_out = is_cold(@line) or @line == Mood.spent
  if told != :dying or not was_out or not may_be_catching(hearth) { return told }
  cold = mood.when_cold(hearth.fire)
  if @line == cold { told } else { cold }
}

// A promise is only begun if it should stay true for long enough to be read.
fn Caption.mood_to_tell(self, fire: Fire) -> Mood {
  is_new_promise = @mood == :glowing and @line != Mood.glowing
  if not is_new_promise or mood.has_embers_to_spare(fire) { return @mood }
  if mood.is_banked(fire) { :banked } else { :dying }
}

fn Caption.may_change(self, fire: Fire) -> Bool {
  line = @line else return true
  line == :empty
    or (line == :glowing and not mood.could_light_wood(fire))
    or (@steps_up >= steps_to_read and @steps_behind >= steps_to_be_sure)
}
