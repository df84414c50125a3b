// Each color has a note of a pentatonic scale, so that any run of bounces makes a tune.
import browser
import storage
import ../rules/dye { Dye }

live muted = storage.slot("hit-the-corner-muted", false)
pub live is_muted = @muted.value

var audio: AudioContext? = none

table pitch_of(dye: Dye) -> F64 {
  :cyan   => 261.63
  :pink   => 329.63
  :lime   => 293.66
  :violet => 392.0
  :orange => 440.0
  :blue   => 523.25
}

// Some browsers start sound only while they're handling a click or a key, and a bounce is neither.
pub action wake() {
  overlap if running

  if @is_muted or not window.supports("AudioContext") { return }
  if @audio is none { @audio = AudioContext() }
  if @audio is some(context) and context.state == :suspended { await context.resume() }
}

pub fn toggle() {
  @muted.set(not @is_muted)
  wake()
}

pub fn bounce(dye: Dye) { ring(pitch_of(dye), 0.0, 0.35) }
pub fn pop() { ring(1318.5, 0.03, 0.12) }

pub fn fanfare() {
  for i, pitch in [392.0, 523.25, 659.25, 783.99, 1046.5] { ring(pitch, F64(i) * 0.08, 1.4) }
}

fn ring(frequency: F64, delay_seconds: F64, seconds: F64) {
  if @is_muted { return }
  context = @audio else return
  start = context.current_time + delay_seconds
  tone = OscillatorNode(context, frequency: frequency, type: :triangle)
  volume = GainNode(context)
  volume.gain.set_value_at_time(0.12, start)
  volume.gain.exponential_ramp_to_value_at_time(0.001, start + seconds)
  tone.connect(volume)
  volume.connect(context.destination)
  tone.start(start)
  tone.stop(start + seconds)
}
