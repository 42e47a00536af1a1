// The bar rings as the torch reaches each letter, low at A and high at Z, so every word has a tune.
import browser
import storage
import ./paint/firing { seconds_per_letter, travel_share }

// Any notes of a pentatonic scale sound well together. These are semitones from its root.
const scale = [0, 2, 4, 7, 9]
const lowest_hertz = 220.0

live muted = storage.slot("muted", false)
pub live is_on = not @muted.value

// A browser allows sound only after a click or a key press, so this is made for the first word.
var audio: AudioContext? = none

// The notes of the latest word all pass through here, so that they can be cut off together.
var tune: GainNode? = none

pub fn toggle() {
  hush()
  @muted.set(@is_on)
}

pub fn hush() { Speaker.hush() }

pub fn ring_word(word: Str) {
  hush()
  if @is_on { Speaker.ring(word) }
}

// This is a port so that a test can tell when the page makes a sound.
pub port Speaker {
  ring(word: Str)
  hush()
}

pub data WebAudio {}

pub WebAudio is Speaker {
  fn ring(self, word: Str) { start_tune(word) }
  fn hush(self) { stop_tune() }
}

fn stop_tune() {
  if @tune is some(tune) {
    tune.gain.set_target_at_time(0, tune.context.current_time, 0.03)
  }

  @tune = none
}

fn start_tune(word: Str) {
  if @audio is none and window.supports("AudioContext") { @audio = AudioContext() }
  context = @audio else return
  output = GainNode(context)
  output.connect(context.destination)
  @tune = output
  for turn, letter in word.bytes {
    start = context.current_time + (F64(turn) + travel_share) * seconds_per_letter
    strike(output, start, pitch(letter - 'a'), 0.12)

    // A steel bar's first overtone is at this multiple of its note.
    strike(output, start, pitch(letter - 'a') * 2.756, 0.025)
  }
}

// Neighbors may share a note, which keeps the alphabet within three octaves.
fn pitch(place: Int) -> F64 {
  degree = place * 3 / 5
  semitones = 12 * (degree / scale.size) + scale[degree % scale.size]
  lowest_hertz * 2.0.pow(F64(semitones) / 12.0)
}

expect [0, 9, 25].map(pitch) == [220.0, 440.0, 1760.0]

fn strike(output: GainNode, start: F64, hertz: F64, loudness: F64) {
  tone = OscillatorNode(output.context, frequency: hertz)
  volume = GainNode(output.context)
  volume.gain.set_value_at_time(0, start)
  volume.gain.linear_ramp_to_value_at_time(loudness, start + 0.005)
  volume.gain.exponential_ramp_to_value_at_time(0.0005, start + 1.2)
  tone.connect(volume)
  volume.connect(output)
  tone.start(start)
  tone.stop(start + 1.2)
}
