// Each flip of a run rings one note higher, on a scale of five notes.
import browser
import ./settings

const scale = [392.0, 440.0, 493.9, 587.3, 659.3, 784.0, 880.0, 987.8, 1174.7, 1318.5]
const ring_seconds = 0.9

// A browser allows sound only after a press, so this is made for the first note.
var audio: AudioContext? = none

pub fn ring(note: Size) {
  if not settings.has_sound { return }
  if @audio is none and window.supports("AudioContext") { @audio = AudioContext() }
  context = @audio else return
  now = context.current_time
  tone = OscillatorNode(context, frequency: scale[note % scale.size], type: :sine)
  volume = GainNode(context)
  volume.gain.set_value_at_time(0.14, now)
  volume.gain.exponential_ramp_to_value_at_time(0.001, now + ring_seconds)
  tone.connect(volume)
  volume.connect(context.destination)
  tone.start(now)
  tone.stop(now + ring_seconds)
}
