// The page: the picture, and the controls that lie over it.
import browser
import shading
import widgets/shortcuts
import widgets/tooltips
import ./bellows
import ./controls { Controls }
import ./fire
import ./firebox { Point, point }
import ./fuel
import ./gas
import ./hand
import ./ledger { Ledger }
import ./matches
import ./picture/stage
import ./session

// Whatever the page does, wood and gas only change in Fire.burn, which claims the rules for that.
claim never uses fuel.Fuel.dry except [fire.Fire.burn]
claim never uses fuel.Fuel.char except [fire.Fire.burn]
claim never uses fuel.Fuel.burn except [fire.Fire.burn]
claim never uses gas.Cell.burn except [fire.Fire.burn]

// Those rules ask for heat and oxygen, which only the match and the bellows may bring between
// ticks.
claim never uses fire.Fire.kindle except [matches.Match.burn]
claim never uses fire.Fire.freshen except [bellows.Bellows.blow]

var hand_at = point(firebox.middle, 20.0)

// There's only one hand, so while a pointer is pressing, any others are ignored.
var pressing_pointer: Int? = none

fn is_ignored(event: PointerEvent) -> Bool { @pressing_pointer is some(id) and id != event.id }

fn press(event: PointerEvent) {
  follow(event)
  if is_ignored(event) or event.button != 0 { return }
  @pressing_pointer = event.id
  session.make(:press)
}

fn let_go(gesture: hand.Gesture) {
  @pressing_pointer = none
  session.make(gesture)
}

fn follow(event: PointerEvent) {
  if is_ignored(event) { return }
  (width, height) = (max(event.width, 1.0), max(event.height, 1.0))
  camera = stage.view_for(F32(width / height))
  at = camera.top_left + shading.vec2(F32(event.x / width), F32(event.y / height)) * camera.size
  move_to(at.to_f64())
}

fn move_to(at: Point) {
  @hand_at = at
  session.make(:move(at))
}

// The arrow keys move the hand, and the space bar is its button.
fn steer(event: KeyEvent) {
  step = match event.key {
    "ArrowLeft" => point(-2.0, 0.0)
    "ArrowRight" => point(2.0, 0.0)
    "ArrowUp" => point(0.0, -2.0)
    "ArrowDown" => point(0.0, 2.0)
    " " => point(0.0, 0.0)
    else => return
  }

  event.prevent_default()
  move_to(hand.within_reach(@hand_at + step))
  if event.key == " " and not event.repeat { session.make(:press) }
}

// A key that's held down takes just one piece.
fn take_back(event: KeyEvent) {
  event.prevent_default()
  if not event.repeat { session.take_back() }
}

view Page() {
  var listener = shortcuts.Listener()

  <main
    class="dark"
    on.keydown={
      if @listener.press(event, controls.commands) is some(tool) { session.make(:choose(tool)) }
      if shortcuts.keys_of(event) == "backspace" { take_back(event) }
    }
  >
    <canvas
      role="application"
      aria-label="A wood fire in a stone fireplace. The arrow keys move the tool, and the space bar uses it."
      tabindex="0"
      on.mount={session.show_on(element)}
      on.pointerdown={press(event)}
      on.pointermove={follow(event)}
      on.pointerup={if not is_ignored(event) { let_go(:release) }}
      on.pointercancel={if not is_ignored(event) { let_go(:leave) }}
      on.pointerleave={if not is_ignored(event) { let_go(:leave) }}
      on.keydown={steer(event)}
      on.keyup={if event.key == " " { session.make(:release) }}
      on.blur={let_go(:leave)}
    ></canvas>
    <header>
      <h1>"Logs Settling in the Grate"</h1>
      <p role="status">{session.line?.words else ""}</p>
      if session.shows_air {
        <p class="key">
          "Blue is fresh air, and green is unburned gas. Flames are where they meet, if it's hot."
        </p>
      }
    </header>
    if session.reading is some(reading) {
      <Ledger grams={reading.grams}/>
      <Controls/>
    }
    <tooltips.Tooltips/>
    if session.has_gpu == false { <p class="notice">"This page needs WebGPU."</p> }
  </main>
}
