// The tools and other controls along the hearth.
import icons { Icon }
import widgets/shortcuts { Command }
import ./hand { Tool }
import ./session

table label_of(tool: Tool) -> Str {
  :poker    => "Poker"
  :tongs    => "Tongs"
  :log      => "Log"
  :round    => "Round"
  :kindling => "Kindling"
  :matches  => "Match"
  :bellows  => "Bellows"
  :shovel   => "Shovel"
}

table icon_of(tool: Tool) -> icons.Drawing {
  :poker    => icons.slash
  :tongs    => icons.hand_grab
  :log      => icons.cylinder
  :round    => icons.disc_3
  :kindling => icons.tally_3
  :matches  => icons.flame
  :bellows  => icons.wind
  :shovel   => icons.shovel
}

table hint_for(tool: Tool) -> Str {
  :poker            => "Press and drag to shove the wood. Jab a charred log to break it."
  :tongs            => "Drag a piece to move it. Held by one end, it hangs."
  :log or :kindling => "Click to lay it, or drag to tilt it first."
  :round            => "Click to lay it end on. Rounds hold logs apart, and let air in."
  :matches          => "Hold it under thin wood, or let it drop."
  :bellows          => "Hold to pump fresh air at the embers."
  :shovel           => "Drag through the ash. Let go over the bucket, or the embers."
}

// The tools are on the number keys, in order.
pub const commands: List<Command<Tool>> =
  Tool.all.map(tool => Command { id: tool, label: label_of(tool), keys: "{Int(tool) + 1}" })

pub view Controls() {
  <footer>
    <p class="hint" class.refusal={session.shows_refusal}>
      if session.shows_refusal or session.reading?.finds_no_room == true {
        "There's no room for it there."
      } else {
        {hint_for(session.tool)}
      }
    </p>
    <div class="bar">
      <div class="group tools" role="group" aria-label="Tools">
        for command in commands key command.label {
          <button
            class="ghost"
            aria-pressed={session.tool == command.id}
            data-tip={command.label}
            data-tip-keys={command.keys}
            on.click={session.make(:choose(command.id))}
          >
            <Icon name={icon_of(command.id)}/>
            {command.label}
          </button>
        }
      </div>
      <div class="group others">
        // The damper keeps this away from New fire and Sweep, which a slip would hit.
        <button
          class="ghost"
          disabled={not session.can_take_back}
          data-tip="Remove the piece that you laid last"
          data-tip-keys="Backspace"
          on.click={session.take_back()}
        >
          <Icon name={icons.undo_2}/>"Take back"
        </button>
        <label data-tip="Slide it left to shut off the air">
          <input
            type="range"
            min="0"
            max="100"
            step="5"
            value={session.damper_percent}
            on.input={session.set_damper(value)}
          />
          "Damper"
        </label>
        <button
          class="ghost"
          aria-pressed={session.shows_air}
          data-tip="Show the oxygen, the gas and the draft"
          on.click={session.toggle_air()}
        >
          <Icon name={icons.eye}/>"See air"
        </button>
        <button class="ghost" aria-pressed={session.has_sound} on.click={session.toggle_sound()}>
          <Icon name={if session.has_sound { icons.volume_2 } else { icons.volume_x }}/>"Sound"
        </button>
        <button
          class="ghost"
          data-tip="Clear the grate, and lay a good stack"
          on.click={session.lay_stack()}
        >
          <Icon name={icons.flame_kindling}/>"New fire"
        </button>
        <button
          class="ghost"
          data-tip="Clear the grate, to build your own"
          on.click={session.sweep()}
        >
          <Icon name={icons.brush_cleaning}/>"Sweep"
        </button>
      </div>
    </div>
  </footer>
}
