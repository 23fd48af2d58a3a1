// Each guest's glass has its own note, which rings at each visit.
import browser

// A pentatonic scale, in semitones above middle C, so that any run of visits makes a tune.
const notes: List<Int> = [0, 2, 4, 7, 9, 12, 14, 16, 19, 21, 24, 26]
const middle_c = 261.63

pub var is_on = false

// A browser allows sound only after a click or a key press, so this is made when sound is turned
// on.
var audio: AudioContext? = none

pub fn toggle() {
  @is_on = not @is_on
  if @audio is none and window.supports("AudioContext") { @audio = AudioContext() }
  ring(5)
}

// The guests clink glasses in turn, round the table.
pub fn toast(guests: Int) {
  for seat in 0..guests { ring(seat, delay: 0.2 + 0.08 * F64(seat)) }
}

pub fn ring(seat: Int, delay: F64 = 0.0) {
  if not @is_on { return }
  context = @audio else return

  start = context.current_time + delay
  tone =
    OscillatorNode(context, frequency: middle_c * (F64(notes[seat]) / 12.0).exp2(), type: :triangle)
  volume = GainNode(context)
  volume.gain.set_value_at_time(0.12, start)
  volume.gain.exponential_ramp_to_value_at_time(0.001, start + 0.9)
  tone.connect(volume)
  volume.connect(context.destination)
  tone.start(start)
  tone.stop(start + 0.9)
}
