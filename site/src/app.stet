// The page: the picture, and the controls that lie over it.
import browser
import shading
import widgets/shortcuts
import widgets/tooltips
import ./controls { Controls }
import ./ledger { Ledger }
import ./picture/stage
import ./session

fn follow(event: PointerEvent) {
  (width, height) = (max(event.width, 1.0), max(event.height, 1.0))
  camera = stage.view_for(F32(width / height))
  at = camera.top_left + shading.vec2(F32(event.x / width), F32(event.y / height)) * camera.size
  session.make(:move(at.to_f64()))
}

view Page() {
  var listener = shortcuts.Listener()

  <main
    class="dark"
    on.keydown={
      if @listener.press(event, controls.commands) is some(tool) { session.make(:choose(tool)) }
    }
  >
    <canvas
      role="img"
      aria-label="A wood fire in a stone fireplace"
      on.mount={session.show_on(element)}
      on.pointerdown={
        follow(event)
        if event.button == 0 { session.make(:press) }
      }
      on.pointermove={follow(event)}
      on.pointerup={session.make(:release)}
      on.pointercancel={session.make(:leave)}
      on.pointerleave={session.make(:leave)}
    ></canvas>
    <header>
      <h1>"Logs Settling in the Grate"</h1>
      <p role="status">{session.reading?.mood.words else ""}</p>
      if session.shows_air {
        <p class="key">
          "Blue is fresh air, and green is unburned gas. Flames are where they meet, if it's hot."
        </p>
      }
    </header>
    if session.reading is some(reading) {
      <Ledger grams={reading.grams}/>
      <Controls/>
    }
    <tooltips.Tooltips/>
    if session.has_gpu == false { <p class="notice">"This page needs WebGPU."</p> }
  </main>
}
