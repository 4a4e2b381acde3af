// The line under the title. It follows the fire's mood, but slowly enough to be read.
import ./fire { Fire }
import ./hearth { Hearth, steps_a_second }
import ./mood { Mood, has_clear_flames, has_enough_embers }

// A frame can fall anywhere between two steps, so three seconds takes one step more.
const steps_to_read = 3 * steps_a_second + 1

// A mood that passes in less time than this gets no line, which would outstay it.
const steps_to_be_sure = steps_a_second

// Flames die down between puffs, so they're remembered for as long as slow pumping takes.
const steps_between_puffs = 2 * steps_a_second

// The flames at one of the hearth's steps, while the bellows were at work.
data Flare { step: Int, flames: F64 }

// `mood` is how the fire was judged at the last frame, and `line` is what's shown. That has been up
// for `steps_up`, and a change has been called for without a break for `steps_behind`.
// `hides_dying` belongs to the wait after a match. A new caption has no line, so its first one goes
// up at once.
pub type Caption {
  pub readonly line: Mood? = none,
  pub readonly steps_up: Int = 0,
  steps_behind: Int = 0,
  hides_dying: Bool = false,
  mood: Mood = :cold,
  flares: List<Flare> = [],
}
  // Dying is only hidden by a cold line that has had its three seconds.
  claim if @hides_dying { is_cold(@line) and @steps_up >= steps_to_read }

fn is_cold(line: Mood?) -> Bool { line is some(:cold | :no_kindling) }

pub fn Caption.new() -> Caption { Caption {} }

// Chooses the line for a frame that's this many steps after the last one.
pub fn Caption.follow(edit self, hearth: Hearth, steps: Size) {
  spec was = old @line
  spec further_behind = old @steps_behind + steps
  spec has_been_read = old @steps_up + steps > 3 * steps_a_second
  spec is_overdue = has_been_read and further_behind >= steps_a_second

  // There's always a line, and a new one only goes up over a fire that allows it.
  claim @line is some(line) and (line == was or may_go_up(line, hearth))

  // Dead or covered embers are never promised.
  claim if @line == Mood.glowing { has_enough_embers(hearth.fire) }

  // A line stays up for over three seconds.
  claim @line == was or has_been_read or may_be_cut_short(was, hearth.fire)
  claim @steps_up == (if @line == was { old @steps_up + steps } else { 0 })

  // After that, it's never more than a second behind the mood.
  claim if was is none or was == Mood.empty or is_overdue { @is_up_to_date(was, hearth) }
  claim @is_up_to_date(was, hearth) or @steps_behind == further_behind

  // The line can't settle on smothered over flames. If it's up already, its time is running out.
  claim if @line == Mood.smothered and has_clear_flames(hearth.fire) {
    was == Mood.smothered and not is_overdue and @steps_behind == further_behind
  }

  // A promise isn't stifled until the air has under 27% of the room's oxygen.
  claim if was == Mood.glowing and mood.has_air_to_glow(hearth.fire) {
    @line != Mood.smothered and not (@line == Mood.banked and has_enough_embers(hearth.fire))
  }

  // A fire that's out doesn't turn to dying while a match burns, or for five seconds after.
  claim if is_out(was) and @line == Mood.dying {
    hearth.lit_match is none and not has_had_a_match_lately(hearth)
  }

  @steps_up += steps
  @steps_behind += steps
  @judge(hearth)
  next = @line_for_mood(hearth.fire)
  if next == :dying { @turn_to_dying(hearth) } else { @turn_to(next, hearth.fire) }
}

fn Caption.judge(edit self, hearth: Hearth) {
  @flares.retain(flare => hearth.steps - flare.step < steps_between_puffs)
  if hearth.bellows.is_working() {
    @flares.push(Flare { step: hearth.steps, flames: hearth.fire.air.flames.sum() })
  }

  // A blaze that dips for an instant needn't start over while its line is still up.
  last_mood = if @line == Mood.blazing { Mood.blazing } else { @mood }
  fanned = @flares.map(flare => flare.flames).max() else 0.0
  is_open = hearth.draft.damper == 1.0
  @mood = Mood.of(hearth.fire, last_mood: last_mood, fanned: fanned, line: @line, is_open: is_open)
}

// It's the mood itself, except that a promise is only begun if it should stay true to be read.
fn Caption.line_for_mood(self, fire: Fire) -> Mood {
  is_new_promise = @mood == :glowing and @line != Mood.glowing
  if not is_new_promise or mood.has_embers_to_spare(fire) { return @mood }
  if mood.is_banked(fire) { :banked } else { :dying }
}

// ## The usual delays

// Puts up a line if the last one has had its time. A line that's up already is no longer behind.
fn Caption.turn_to(edit self, line: Mood, fire: Fire) {
  is_up = @line == line and not @hides_dying
  if is_up or @may_change(fire) { @put_up(line) }
}

fn Caption.may_change(self, fire: Fire) -> Bool {
  line = @line else return true
  line == :empty
    or (line == :glowing and not mood.could_light_wood(fire))
    or (@steps_up >= steps_to_read and @steps_behind >= steps_to_be_sure)
}

fn Caption.put_up(edit self, line: Mood) {
  if @line != line { @steps_up = 0 }
  @line = line
  @hides_dying = false
  @steps_behind = 0
}

// ## The wait after a match

// Wood that a match has heated looks like dying embers, until it catches or cools.
const steps_to_catch = 5 * steps_a_second

// While a fire that was out may be catching, it gets the cold line that suits it. Dying then serves
// its usual delays hidden behind that line. So it goes up as soon as the wait is over, and the time
// that it has waited doesn't count toward a line for a flicker.
fn Caption.turn_to_dying(edit self, hearth: Hearth) {
  was_out = is_cold(@line) or @line == Mood.spent
  may_be_catching = hearth.steps_since_match is some(since) and since <= steps_to_catch
  if not (was_out and may_be_catching) {
    if @hides_dying { @put_up(:dying) } else { @turn_to(:dying, hearth.fire) }
    return
  }

  cold = mood.when_cold(hearth.fire)
  if @line != cold {
    @turn_to(cold, hearth.fire)
  } else if @hides_dying or @may_change(hearth.fire) {
    @hides_dying = true
    @steps_behind = 0
  }
}

// ## What the claims mean

// What has to be so for each line to go up.
spec fn may_go_up(line: Mood, hearth: Hearth) -> Bool {
  fire = hearth.fire
  match line {
    :cold => mood.has_fresh_air(fire) and mood.has_kindling(fire)
    :no_kindling => mood.has_fresh_air(fire) and not mood.has_kindling(fire)
    :glowing => mood.has_fresh_air(fire)
    :banked => mood.has_banked_embers(fire)
    :choked => fire.bed.is_choking
    :burning | :blazing => not fire.bed.is_choking
    :smothered => not (fire.bed.is_choking and hearth.draft.damper == 1.0)
    :empty | :dying | :spent => true
  }
}

// There's no line yet, or wood has been laid in an empty grate, or a promise has become false.
spec fn may_be_cut_short(line: Mood?, fire: Fire) -> Bool {
  line is none
    or (line == Mood.empty and not mood.has_only_gas(fire))
    or (line == Mood.glowing and not has_enough_embers(fire))
}

// The line is the mood's, unless a new promise is being held back, or dying waits on a match.
spec fn Caption.is_up_to_date(self, was: Mood?, hearth: Hearth) -> Bool {
  is_waiting =
    is_out(was) and @line == mood.when_cold(hearth.fire) and has_had_a_match_lately(hearth)
  @line == @mood
    or (@mood == :glowing and was != Mood.glowing and @line is some(:dying | :banked))
    or (is_waiting and @mood is :dying | :glowing)
}

pub spec fn is_out(line: Mood?) -> Bool { line is some(:cold | :no_kindling | :spent) }

spec fn has_had_a_match_lately(hearth: Hearth) -> Bool {
  hearth.steps_since_match is some(since) and since <= 5 * steps_a_second
}
