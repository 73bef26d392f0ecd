// A few small sounds, made on the spot.
import browser
import storage

pub type Sound = thud | creak | refusal | fanfare | lament

live is_muted_slot = storage.slot("is_muted", false)
pub live is_muted = @is_muted_slot.value

// A browser allows sound only after a click or a key press, so this is made for the first note.
var audio: AudioContext? = none

const seconds_per_note = 0.11

table frequencies(sound: Sound) -> List<F64> {
  :thud    => [131.0]
  :creak   => [131.0, 185.0]
  :refusal => [110.0, 104.0]
  :fanfare => [392.0, 523.0, 659.0, 784.0, 659.0, 1047.0]
  :lament  => [311.0, 294.0, 277.0, 196.0]
}

pub fn toggle() { @is_muted_slot.set(not @is_muted) }

pub fn play(sound: Sound) {
  if @is_muted { return }
  if @audio is none and window.supports("AudioContext") { @audio = AudioContext() }
  context = @audio else return
  for index, frequency in frequencies(sound) {
    pluck(context, frequency, context.current_time + F64(index) * seconds_per_note)
  }
}

fn pluck(context: AudioContext, frequency: F64, start: F64) {
  end = start + 3.0 * seconds_per_note
  tone = OscillatorNode(context, frequency: frequency, type: :triangle)
  volume = GainNode(context)
  volume.gain.set_value_at_time(0.18, start)
  volume.gain.exponential_ramp_to_value_at_time(0.001, end)
  tone.connect(volume)
  volume.connect(context.destination)
  tone.start(start)
  tone.stop(end)
}
