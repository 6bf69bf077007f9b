// The sounds, which are all made on the spot from tones and noise.
import browser
import random
import storage
import ./game

live setting = storage.slot("dune-sound", true)
pub live is_on = @setting.value

pub fn toggle() { @setting.set(not @is_on) }

// A browser allows sound only after a click or a key press, so this is made for the first one.
var audio: AudioContext? = none

fn speaker() -> AudioContext? {
  if not @is_on { return none }
  if @audio is none and window.supports("AudioContext") { @audio = AudioContext() }
  @audio
}

pub fn plant() { ring(150.0, 0.08, 0.07) }
pub fn slide() { ring(80.0, 0.14, 0.25) }

// The notes go round a pentatonic scale, so a run of squares plays a tune.
pub fn close_cell(count: Int) {
  ring([392.0, 440.0, 523.25, 587.33, 659.25][count % 5], 0.1, 0.7)
}

fn ring(frequency: F64, loudness: F64, seconds: F64) {
  context = speaker() else return
  now = context.current_time
  tone = OscillatorNode(context, frequency: frequency, type: :triangle)
  volume = GainNode(context)
  volume.gain.set_value_at_time(loudness, now)
  volume.gain.exponential_ramp_to_value_at_time(0.001, now + seconds)
  tone.connect(volume)
  volume.connect(context.destination)
  tone.start(now)
  tone.stop(now + seconds)
}

// The wind comes in short swells, so that it dies away by itself when the storm ends.
task howl {
  run while game.is_storming and @is_on

  context = speaker() else return
  hiss = noise(context)
  loop {
    swell(context, hiss)
    await sleep(700ms)
    _ = await Window.next_frame()  // A hidden tab has no frames, and its storm stands still.
  }
}

fn noise(context: AudioContext) -> AudioBuffer {
  var dice = random.new(1)
  buffer = context.create_buffer(1, 32_000, 16_000)
  buffer.copy_to_channel(List.filled_by(32_000, _ => F32(dice.float() - 0.5)), 0)
  buffer
}

fn swell(context: AudioContext, hiss: AudioBuffer) {
  now = context.current_time
  source = AudioBufferSourceNode(context, buffer: hiss)
  filter = BiquadFilterNode(context, type: :bandpass, frequency: 300 + Random.below(500), q: 2)
  volume = GainNode(context)
  volume.gain.set_value_at_time(0, now)
  volume.gain.linear_ramp_to_value_at_time(0.35, now + 0.9)
  volume.gain.linear_ramp_to_value_at_time(0, now + 2.0)
  source.connect(filter)
  filter.connect(volume)
  volume.connect(context.destination)
  source.start(now)
}
