// Each color has a note of a pentatonic scale, so that any run of bounces makes a tune.
import browser
import storage
import ../rules/dye { Dye }

live muted = storage.slot("hit-the-corner-muted", false)
pub live is_muted = @muted.value

// A browser allows sound only after a click or a key press, so this is made for the first note.
var audio: AudioContext? = none

table pitch_of(dye: Dye) -> F64 {
  :cyan   => 261.63
  :pink   => 329.63
  :lime   => 293.66
  :violet => 392.0
  :orange => 440.0
  :blue   => 523.25
}

pub fn toggle() { @muted.set(not @is_muted) }
pub fn bounce(dye: Dye) { ring(pitch_of(dye), 0.0, 0.35) }
pub fn pop() { ring(1318.5, 0.03, 0.12) }

pub fn fanfare() {
  for i, pitch in [392.0, 523.25, 659.25, 783.99, 1046.5] { ring(pitch, F64(i) * 0.08, 1.4) }
}

fn ring(frequency: F64, delay_seconds: F64, seconds: F64) {
  if @is_muted { return }
  if @audio is none and window.supports("AudioContext") { @audio = AudioContext() }
  context = @audio else return
  start = context.current_time + delay_seconds
  tone = OscillatorNode(context, frequency: frequency, type: :triangle)
  volume = GainNode(context)
  volume.gain.set_value_at_time(0.12, start)
  volume.gain.exponential_ramp_to_value_at_time(0.001, start + seconds)
  tone.connect(volume)
  volume.connect(context.destination)
  tone.start(start)
  tone.stop(start + seconds)
}
