// How the fire is doing, in a few words.
import ./fire { Fire }
import ./fuel { glowing_heat }
import ./gas { fresh_oxygen }
import ./heating
import ./piece { Section }
import ./tally

pub table Mood | words: Str {
  empty        | "The grate is empty. Lay some kindling, with logs over it."
  cold         | "The wood is cold. Put a match to the kindling."
  no_kindling  | "It's cold. Lay fresh kindling, and put a match to it."
  smothered    | "It's smothered. Work the bellows, or open the damper."
  glowing      | "The embers are glowing. They'd light new wood."
  dying        | "The last embers are dying. New wood may need a match."
  burning      | "It's burning gently."
  blazing      | "It's blazing."
  choked       | "The grate is choked with ash. Shovel some out."
  banked       | "The embers are banked. Uncover them to wake the fire."
  spent        | "It has burned down to ash."
}

// ## What's in the grate

// Less dry wood and charcoal than this, in micrograms, is only crumbs.
const crumbs = 20_000_000

// A grate with less wood, charcoal and ash than this, all told, is empty.
const trace_of_solids = 1_000_000

// As a rule of thumb, it takes this much hot charcoal to light new wood.
const enough_embers = 50_000_000

// As another, a match needs this much wood in bare kindling.
const enough_kindling = 20_000_000

// Apart from gas, there's under a gram. Any piece that burns down leaves more ash than that.
pub spec fn has_only_gas(fire: Fire) -> Bool { fire.supplied - fire.air.mass() < 1_000_000 }

// Wood that's taken back can leave gas behind, and a trace of ash.
fn is_empty(fire: Fire) -> Bool {
  in_pieces = fire.pieces.sum(piece => piece.sections.sum(Section.mass_with_cover))
  in_pieces + fire.bed.heaps.sum() + fire.load + fire.bucket < trace_of_solids
}

// Whether at least 50 g of bare charcoal is hot enough to burn.
pub spec fn has_enough_embers(fire: Fire) -> Bool {
  fire.pieces.sum(piece => {
    piece.sections.sum(section => if section.cover == 0 { embers_in(section) } else { 0 })
  }) >= 50_000_000
}

// The same, for covered charcoal.
pub spec fn has_banked_embers(fire: Fire) -> Bool {
  fire.pieces.sum(piece => {
    piece.sections.sum(section => if section.cover > 0 { embers_in(section) } else { 0 })
  }) >= 50_000_000
}

spec fn embers_in(section: Section) -> Int {
  (if section.upper.heat >= 300.0 { section.upper.charcoal } else { 0 })
    + (if section.lower.heat >= 300.0 { section.lower.charcoal } else { 0 })
}

// The mass of the bare charcoal that's at least this hot, or else of the covered charcoal.
fn charcoal_at(fire: Fire, heat: F64, is_covered: Bool = false) -> Int {
  fire.pieces.sum(piece => piece.sections.sum(section => {
    hot = section.upper.charcoal_at(heat) + section.lower.charcoal_at(heat)
    if section.is_covered() == is_covered { hot } else { 0 }
  }))
}

pub fn is_banked(fire: Fire) -> Bool {
  claim result == has_banked_embers(fire)

  charcoal_at(fire, glowing_heat, is_covered: true) >= enough_embers
}

pub fn could_light_wood(fire: Fire) -> Bool {
  claim result == has_enough_embers(fire)

  charcoal_at(fire, glowing_heat) >= enough_embers
}

// Whether it still could after three more seconds. In that time dull embers cool by a degree or
// two, and many small coals lose far more than a few large ones.
pub fn has_embers_to_spare(fire: Fire) -> Bool {
  heat = glowing_heat + 5.0
  charcoal_at(fire, heat) >= enough_embers + max(charcoal_at_risk(fire, heat), 10_000_000)
}

// How much of the bare charcoal that's at least this hot could burn away in three seconds.
fn charcoal_at_risk(fire: Fire, heat: F64) -> Int {
  fire.pieces.sum(piece => piece.sections.sum(section => {
    if section.is_covered() { return 0 }
    most = heating.most_burned(piece.cut, section, 3.0)
    min(section.upper.charcoal_at(heat), most) + min(section.lower.charcoal_at(heat), most)
  }))
}

// Whether the bare parts of the sticks have at least 20 g of wood.
pub spec fn has_kindling(fire: Fire) -> Bool {
  fire.pieces.sum(piece => piece.sections.sum(section => {
    if piece.cut == :stick and section.cover == 0 { section.wood() } else { 0 }
  })) >= 20_000_000
}

// Which of the two lines for cold suits the fire.
pub fn when_cold(fire: Fire) -> Mood {
  claim result == (if has_kindling(fire) { Mood.cold } else { Mood.no_kindling })

  kindling = fire.pieces.sum(piece => piece.sections.sum(section => {
    if piece.cut == :stick and not section.is_covered() { tally.wood_in(section) } else { 0 }
  }))

  if kindling >= enough_kindling { :cold } else { :no_kindling }
}

// The air has at least 30% of the oxygen that the room's would.
pub spec fn has_fresh_air(fire: Fire) -> Bool {
  fire.air.cells.sum(cell => cell.oxygen) >= fire.air.cells.size * 7_800
}

// It has at least 27%.
pub spec fn has_air_to_glow(fire: Fire) -> Bool {
  fire.air.cells.sum(cell => cell.oxygen) >= fire.air.cells.size * 7_020
}

// There's more flame than flickers ever come to.
pub spec fn has_clear_flames(fire: Fire) -> Bool { fire.air.flames.sum() > 30.0 }

// ## Judging the fire

// `last_mood` is the judgment at the frame before, and `line` is the mood that's being shown.
// `fanned` is the most flame that the bellows have raised lately, which counts as if it were still
// there. `is_open` is whether the damper is fully open.
pub fn Mood.of(
  fire: Fire,
  last_mood: Mood = :cold,
  fanned: F64 = 0.0,
  line: Mood? = none,
  is_open: Bool = false,
) -> Mood {
  // Only an empty grate is called empty, and clear flames get a mood for flames.
  claim (result == :empty) == has_only_gas(fire)
  claim if has_clear_flames(fire) { result is :burning | :blazing | :choked | :empty }

  // The embers are as they're said to be, and banked ones are never overlooked.
  claim if result == :glowing { has_enough_embers(fire) }
  claim if result == :dying { not has_enough_embers(fire) }
  claim if result == :banked { has_banked_embers(fire) }
  claim if has_banked_embers(fire) {
    result is not :dying | :smothered | :cold | :no_kindling | :spent
  }

  // Cold wood needs air before a match, and a match is only asked for where there's kindling.
  claim if result == :smothered { not has_fresh_air(fire) }
  claim if result == :cold { has_fresh_air(fire) and has_kindling(fire) }
  claim if result == :no_kindling { has_fresh_air(fire) and not has_kindling(fire) }

  // Embers need 30% of the room's oxygen, or 27% once the line says that they're glowing.
  claim if result is :glowing | :dying {
    has_fresh_air(fire) or (line == Mood.glowing and has_air_to_glow(fire))
  }

  claim if line == Mood.glowing and has_air_to_glow(fire) {
    result != :smothered and not (result == :banked and has_enough_embers(fire))
  }

  // Only a choked grate is called choked, and that takes the place of three other moods.
  claim if result == :choked { fire.bed.is_choking }
  claim if fire.bed.is_choking {
    result is not :burning | :blazing and not (result == :smothered and is_open)
  }

  if is_empty(fire) { return :empty }
  air = Freshness.of(fire, line)
  mood = by_flames(fire, air, last_mood, line, fanned) else without_flames(fire, air)
  is_held_back = mood is :burning | :blazing or (mood == :smothered and is_open)
  if fire.bed.is_choking and is_held_back { :choked } else { mood }
}

// ## The air

// These are percentages of the room's oxygen.
const least_fresh_air = 30
const least_air_to_keep_glowing = 27

// Air that isn't fresh is stifling. But it wanders about that limit, so while the line says that
// the embers are glowing, it's only close until it's under the lower one.
type Freshness = fresh | close | stifling

fn Freshness.of(fire: Fire, line: Mood?) -> Freshness {
  if not has_air_under(fire, least_fresh_air) { return :fresh }
  is_close = line == Mood.glowing and not has_air_under(fire, least_air_to_keep_glowing)
  if is_close { :close } else { :stifling }
}

// Whether the air has under this percentage of the room's oxygen, on average.
fn has_air_under(fire: Fire, percent: Int) -> Bool {
  fire.air.cells.sum(cell => cell.oxygen) < fire.air.cells.size * fresh_oxygen * percent / 100
}

// ## Flames

// Flames are measured by the oxygen that they use, in cells of room air a second. They flicker, so
// it takes more of them to enter a mood than to keep it.
table FlameLimit | to_enter: F64 | to_keep: F64 {
  blaze          | 400.0         | 280.0
  in_stale_air   | 30.0          | 10.0
  gentle         | 15.0          | 5.0
}

fn FlameLimit.is_passed_by(self, flames: F64, is_kept: Bool) -> Bool {
  flames > (if is_kept { @to_keep } else { @to_enter })
}

// Blazing or burning, or none if there's too little flame for either.
fn by_flames(fire: Fire, air: Freshness, last_mood: Mood, line: Mood?, fanned: F64) -> Mood? {
  // With max, the prover would have to know that `fanned` isn't a NaN.
  present = fire.air.flames.sum()
  flames = if fanned > present { fanned } else { present }
  if FlameLimit.blaze.is_passed_by(flames, last_mood == :blazing) { return :blazing }

  // In stale air, flames swing widely from moment to moment. So this limit alone goes by the line,
  // and they have to stay past it for as long as the line takes to follow.
  is_stale = air != :fresh
  says_flames = line is some(:burning | :blazing | :choked)
  if is_stale and FlameLimit.in_stale_air.is_passed_by(flames, says_flames) { return :burning }

  // Anything less over hot wood in stale air is only a flicker, unless the bellows raised it.
  steady = if is_stale and is_alight(fire) { fanned } else { flames }
  if FlameLimit.gentle.is_passed_by(steady, last_mood is :burning | :choked) { return :burning }
  none
}

// ## Embers and cold wood

fn without_flames(fire: Fire, air: Freshness) -> Mood {
  if air != :stifling and could_light_wood(fire) { return :glowing }
  if is_banked(fire) { return :banked }
  is_out = not is_alight(fire)
  if is_out and has_only_crumbs(fire) { return :spent }

  match air {
    :fresh => if is_out { when_cold(fire) } else { :dying }

    // The line says that there are embers, which have since run low or been taken back.
    :close => :dying

    // Cold wood is smothered too, since a match would go out.
    :stifling => :smothered
  }
}

// Whether any of the wood is hot enough to burn.
fn is_alight(fire: Fire) -> Bool {
  fire.pieces.any(piece => {
    piece.sections.any(
      section => section.upper.heat >= glowing_heat or section.lower.heat >= glowing_heat
    )
  })
}

fn has_only_crumbs(fire: Fire) -> Bool {
  fire.pieces.sum(piece => piece.sections.sum(Section.sound)) < crumbs
}
