// Runs the world, and holds what the page needs to know of it. The controls leave their requests
// here, and each frame carries them out in order.
import browser
import gpu
import graphics
import ./hand { Gesture, Tool }
import ./hearth { Hearth, step_seconds }
import ./mood { Mood }
import ./picture/painter { Painter }
import ./sound { Sound }
import ./tally { Grams }
import ./world { World }

type Request = gesture(Gesture) | damper(F64) | take_back | lay_stack | sweep

// What the ledger and the hint say about the world.
pub data Reading { grams: Grams, finds_no_room: Bool }

// Figures that changed at every frame couldn't be read.
const ms_between_readings = 250.0

pub var has_gpu: Bool? = none
pub var line: Mood? = none
pub var reading: Reading? = none
pub var can_take_back = false
pub var tool = Tool.poker
pub var damper_percent = 100
pub var shows_air = false
pub var has_sound = false
pub live shows_refusal = show_refusal.running

var screen: HTMLCanvasElement? = none
var speaker: Sound? = none
var gpus_found = 0
var requests: List<Request> = []

pub fn show_on(canvas: HTMLCanvasElement) { @screen = canvas }

pub fn make(gesture: Gesture) {
  if gesture is :choose(chosen) { @tool = chosen }

  // Only the last of a run of moves matters, except to the shovel, which digs all along its path.
  // Until there's a GPU, they'd pile up.
  is_repeat = gesture is :move(_) and @requests.last() is some(:gesture(:move(_)))
  if is_repeat and (@tool != :shovel or @gpus_found == 0) { _ = @requests.pop() }
  @requests.push(:gesture(gesture))
}

pub fn toggle_air() { @shows_air = not @shows_air }

pub fn toggle_sound() {
  if @speaker is none { @speaker = Sound.start() }
  @has_sound = not @has_sound and @speaker is not none
}

pub fn set_damper(percent: Int) {
  @damper_percent = percent
  @requests.push(:damper(F64(percent) / 100.0))
}

// The wood may have been laid since the last frame, so this doesn't go by `can_take_back`.
pub fn take_back() { @requests.push(:take_back) }

// A new hearth has its damper open, and the match is the next thing that's wanted.
pub fn lay_stack() { start_over(:lay_stack, :matches) }

pub fn sweep() { start_over(:sweep, :kindling) }

fn start_over(request: Request, next_tool: Tool) {
  make(:choose(next_tool))
  @damper_percent = 100
  @requests.push(request)
}

// A browser may take its GPU away, as after a long sleep, and then have none for a while.
task find_gpu {
  loop {
    @has_gpu = await gpu.start()
    if @has_gpu == true {
      @gpus_found += 1
      await gpu.lost()
      @has_gpu = none
    }

    await sleep(2s)
  }
}

// The fire isn't kept on the GPU, so it waits for a new one and then carries on.
task play {
  run while @gpus_found > 0 and @screen is some(canvas)

  var world = World(), painter = Painter(), painters_gpu = @gpus_found
  var last_frame = await Window.next_frame(), unspent = step_seconds / 4.0, next_reading = 0.0
  loop {
    now = await Window.next_frame()

    // Steps are all the same length. A hidden tab gets no frames, so the gap is limited.
    seconds = min((now - last_frame) / 1000.0, 4.25 * step_seconds)
    last_frame = now

    // These needn't wait for a GPU, and a refusal has to be told at once.
    has_requests = not @requests.is_empty()
    for request in replace(edit @requests, []) { carry_out(request, edit world) }
    if @has_gpu != true {
      // No time passes, but a promise can't stay up over embers that have just been covered.
      if has_requests { advance(edit world, 0) }
      continue
    }

    if painters_gpu != @gpus_found {
      painter = Painter()
      painters_gpu = @gpus_found
    }

    unspent += seconds
    steps = (unspent / step_seconds).to_int_clamped()
    unspent -= F64(steps) * step_seconds
    advance(edit world, steps)

    if now >= next_reading {
      @reading = reading_of(world)
      next_reading = now + ms_between_readings
    }

    graphics.resize_to_display(canvas, most_pixels: 2_200_000)
    painter.draw(canvas, world, F32(seconds))
  }
}

fn advance(edit world: World, steps: Int) {
  world.shows_air = @shows_air

  thrown_before = world.sparks.thrown
  world.advance(steps)
  @line = world.caption.line
  @can_take_back = world.hearth.next_to_take_back() is not none
  if @has_sound and @speaker is some(playing) {
    flames = world.hearth.fire.air.flames.sum()
    playing.play(flames, world.hearth.bellows.blast(), world.sparks.thrown - thrown_before)
  }
}

fn carry_out(request: Request, edit world: World) {
  match request {
    :gesture(gesture) => obey(gesture, edit world)
    :damper(opening) => world.set_damper(opening)
    :take_back => world.take_back()
    :lay_stack => replace_fire(edit world, Hearth.laid())
    :sweep => replace_fire(edit world, Hearth())
  }
}

fn obey(gesture: Gesture, edit world: World) {
  refusals_before = world.hand.refusals
  world.make(gesture)
  if world.hand.refusals > refusals_before { show_refusal() }
  if world.hand.refusals == 0 { show_refusal.stop() }
}

fn replace_fire(edit world: World, take hearth: Hearth) {
  world.start_over(hearth)
  show_refusal.stop()
}

// This goes by the clock, since the fire's own time runs slow if frames are scarce.
action show_refusal() {
  restart if running

  await sleep(3s)
}

fn reading_of(world: World) -> Reading {
  Reading {
    grams: Grams.of(world.hearth.fire),
    finds_no_room: world.hand.finds_no_room(world.hearth),
  }
}
