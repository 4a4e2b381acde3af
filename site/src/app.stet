// The page: it steps the fire 60 times a second, and draws it on each frame.
import browser
import gpu
import graphics
import ./hearth { Hearth, step_seconds }
import ./picture/painter { Painter }

var screen: HTMLCanvasElement? = none
var has_gpu: Bool? = none

// A browser may take its GPU away, as after a long sleep, and then have none for a while.
task find_gpu {
  loop {
    @has_gpu = await gpu.start()
    if @has_gpu == true {
      await gpu.lost()
      @has_gpu = none
    }

    await sleep(2s)
  }
}

task play {
  run while @has_gpu == true and @screen is some(canvas)

  var painter = Painter()
  var world = Hearth.laid()
  world.strike_match(hearth.corner)
  var last_frame = await Window.next_frame(), unspent = step_seconds / 4.0
  loop {
    now = await Window.next_frame()

    // Steps are all the same length. A hidden tab gets no frames, so the gap is limited.
    seconds = min((now - last_frame) / 1000.0, 4.25 * step_seconds)
    last_frame = now
    unspent += seconds
    while unspent >= step_seconds {
      world.step()
      unspent -= step_seconds
    }

    graphics.resize_to_display(canvas, most_pixels: 2_200_000)
    painter.draw(canvas, world, F32(seconds))
  }
}

view Page() {
  <main>
    <canvas
      role="img"
      aria-label="A wood fire in a stone fireplace"
      on.mount={@screen = element}
    ></canvas>
    if @has_gpu == false { <p>"This page needs WebGPU."</p> }
  </main>
}
