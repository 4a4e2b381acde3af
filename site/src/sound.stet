// The sound of the fire, all filtered from one hiss: a rumble that follows the flames, a crack for
// each burst of sparks, and the breath of the bellows.
import browser
import shading

const sample_rate = 22_050
const hiss_seconds = 3

pub type Sound { context: AudioContext, hiss: AudioBuffer, rumble: GainNode, breath: GainNode }

// A browser allows sound only after a click or a key press, so call this in a handler.
pub fn Sound.start() -> Sound? {
  if not window.supports("AudioContext") { return none }
  context = AudioContext()
  samples = List.filled_by(sample_rate * hiss_seconds, k => shading.random(k) * 2 - 1)
  hiss = AudioBuffer(length: samples.size, sample_rate: sample_rate)
  hiss.copy_to_channel(Float32Array(samples), 0)
  Sound {
    context,
    hiss,
    rumble: drone(context, hiss, BiquadFilterNode(context, type: :lowpass, frequency: 170)),
    breath: drone(context, hiss, BiquadFilterNode(context, type: :bandpass, frequency: 800)),
  }
}

// Plays the hiss endlessly through a filter, and returns its volume control.
fn drone(context: AudioContext, hiss: AudioBuffer, filter: BiquadFilterNode) -> GainNode {
  source = AudioBufferSourceNode(context, buffer: hiss, loop_value: true)
  volume = GainNode(context, gain: 0)
  source.connect(filter)
  filter.connect(volume)
  volume.connect(context.destination)
  source.start()
  volume
}

// `flames` is the sum of all the cells', and `sparks` is how many have been thrown since last time.
pub fn Sound.play(self, flames: F64, blast: F64, sparks: Int) {
  @swell(@rumble, min(flames / 700.0, 1.0).sqrt() * 0.55)
  @swell(@breath, blast * 0.22)
  if sparks > 0 { @crack(min(0.1 + F64(sparks) * 0.05, 0.6)) }
}

// It dies away unless it's called again, so it stops when it's turned off or the tab is hidden.
fn Sound.swell(self, volume: GainNode, level: F64) {
  now = @context.current_time
  volume.gain.cancel_scheduled_values(now)
  volume.gain.set_target_at_time(level, now, 0.05)
  volume.gain.set_target_at_time(0, now + 0.4, 0.2)
}

fn Sound.crack(self, loudness: F64) {
  (now, length) = (@context.current_time, 0.015 + loudness * 0.09)
  source = AudioBufferSourceNode(@context, buffer: @hiss)
  filter = BiquadFilterNode(@context, type: :bandpass, frequency: 900 + Random.below(3600))
  volume = GainNode(@context)
  volume.gain.set_value_at_time(loudness, now)
  volume.gain.exponential_ramp_to_value_at_time(0.001, now + length)
  source.connect(filter)
  filter.connect(volume)
  volume.connect(@context.destination)
  source.start(now, F64(Random.below(2000)) / 1000.0, length)
}
