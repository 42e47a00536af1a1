// The bar rings as the torch reaches each letter, low at A and high at Z, so every word has a tune.
// The rag hisses.
import browser
import random
import storage
import ./paint/cloth { seconds_of_steam }
import ./paint/firing { seconds_per_letter, travel_share }

// Any notes of a pentatonic scale sound well together. These are semitones from its root.
const scale = [0, 2, 4, 7, 9]
const lowest_hertz = 220.0

live muted = storage.slot("muted", false)
pub live is_on = not @muted.value

// A browser allows sound only after a click or a key press, so this is made for the first word.
var audio: AudioContext? = none

// The sounds of the latest turn all pass through here, so that they can be cut off together.
var tune: GainNode? = none

pub fn toggle() {
  hush()
  @muted.set(@is_on)
}

pub fn hush() { Speaker.hush() }

pub fn ring_word(word: Str) {
  hush()
  if @is_on { Speaker.ring(word) }
}

pub fn hiss() {
  if @is_on { Speaker.hiss() }
}

// This is a port so that a test can tell when the page makes a sound.
pub port Speaker {
  ring(word: Str)
  hiss()
  hush()
}

pub data WebAudio {}

pub WebAudio is Speaker {
  fn ring(self, word: Str) { start_tune(word) }
  fn hiss(self) { start_hiss() }
  fn hush(self) { stop_tune() }
}

fn stop_tune() {
  if @tune is some(tune) {
    tune.gain.set_target_at_time(0, tune.context.current_time, 0.03)
  }

  @tune = none
}

fn open_output() -> GainNode? {
  if @tune is some(output) { return output }
  if @audio is none and window.supports("AudioContext") { @audio = AudioContext() }
  context = try @audio
  output = GainNode(context)
  output.connect(context.destination)
  @tune = output
  output
}

// White noise with its low notes taken out, which dies away with the steam.
fn start_hiss() {
  output = open_output() else return
  context = output.context
  length = (context.sample_rate * seconds_of_steam).round().to_int() else panic("a rate is finite")
  var rng = random.new(0)
  samples = List.filled_by(length, at => {
    age = F64(at) / F64(length)
    F32((rng.float() - 0.5) * 0.3 * min(age * 40.0, 1.0) * (1.0 - age).pow(3.0))
  })

  buffer = AudioBuffer(length: length, sample_rate: context.sample_rate)
  buffer.copy_to_channel(Float32Array(samples), 0)
  noise = AudioBufferSourceNode(context, buffer: buffer)
  filter = BiquadFilterNode(context, type: :highpass, frequency: 3000)
  noise.connect(filter)
  filter.connect(output)
  noise.start()
}

fn start_tune(word: Str) {
  output = open_output() else return
  for turn, letter in word.bytes {
    start = output.context.current_time + (F64(turn) + travel_share) * seconds_per_letter
    strike(output, start, pitch(letter - 'a'), 0.12)

    // A steel bar's first overtone is at this multiple of its note.
    strike(output, start, pitch(letter - 'a') * 2.756, 0.025)
  }
}

// Neighbors may share a note, which keeps the alphabet within three octaves.
fn pitch(place: Int) -> F64 {
  degree = place * 3 / 5
  semitones = 12 * (degree / scale.size) + scale[degree % scale.size]
  lowest_hertz * 2.0.pow(F64(semitones) / 12.0)
}

expect [0, 9, 25].map(pitch) == [220.0, 440.0, 1760.0]

fn strike(output: GainNode, start: F64, hertz: F64, loudness: F64) {
  tone = OscillatorNode(output.context, frequency: hertz)
  volume = GainNode(output.context)
  volume.gain.set_value_at_time(0, start)
  volume.gain.linear_ramp_to_value_at_time(loudness, start + 0.005)
  volume.gain.exponential_ramp_to_value_at_time(0.0005, start + 1.2)
  tone.connect(volume)
  volume.connect(output)
  tone.start(start)
  tone.stop(start + 1.2)
}
