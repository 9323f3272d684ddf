// Chimes and knocks, made as they're needed.
import browser
import storage
import ./welcome
import ./flight { Flight, steps_a_second }

live setting = storage.slot("sound", true)
pub live is_on = @setting.value

var audio: AudioContext? = none

pub fn toggle() { @setting.set(not @is_on) }

// A heavier weight rings lower. The notes are pentatonic, so that any of them go together.
const pitches = [1174.7, 1046.5, 880.0, 784.0, 659.3, 587.3, 523.3, 440.0, 392.0]

pub fn chime(weight: Int, delay: F64 = 0.0) {
  pitch = pitches[weight - 1]
  ring(pitch, volume: 0.2, seconds: 1.6, delay: delay)
  ring(pitch * 2.76, volume: 0.04, seconds: 0.5, delay: delay)
}

// A solved mobile plays its own tune, from the left cup to the right.
pub fn tune(weights: [Int]) {
  for i, weight in weights { chime(weight, delay: 0.7 + 0.18 * F64(i)) }
}

pub fn thud() { ring(120.0, volume: 0.35, seconds: 0.18) }

// The toss, and each knock that will follow it.
pub fn flight(coming: Flight) {
  ring(260.0, volume: 0.12, seconds: 0.12)
  for step in coming.knocks {
    ring(1500.0, volume: 0.1, seconds: 0.08, delay: F64(step) / steps_a_second)
  }
}

// If the browser refuses any step, the note is dropped, since a panic would undo the throw that
// it's part of. A `catch` covers only the last of the browser's calls before it, so each has its
// own.
fn ring(pitch: F64, volume: F64 = 0.1, seconds: F64 = 1.0, delay: F64 = 0.0) {
  if not @is_on or welcome.is_showing { return }

  // A browser allows sound only after a click or a key press, so this waits for the first note.
  if @audio is none and window.supports("AudioContext") {
    @audio = AudioContext() catch _ { return }
  }

  context = @audio else return
  start = context.current_time + delay
  tone = OscillatorNode(context, frequency: pitch, type: :sine) catch _ { return }
  envelope = GainNode(context) catch _ { return }
  _ = envelope.gain.set_value_at_time(volume, start) catch _ { return }
  _ = envelope.gain.exponential_ramp_to_value_at_time(0.0005, start + seconds) catch _ { return }
  _ = tone.connect(envelope) catch _ { return }
  _ = envelope.connect(context.destination) catch _ { return }
  tone.start(start) catch _ { return }
  tone.stop(start + seconds) catch _ { return }
}
