// A few synthesized notes for the throw and for each contact.
import browser
import storage
import ./rules/contact { Event }

live muting = storage.slot("muted", false)
pub live is_muted = @muting.value

// A browser allows sound only after a click or a key press, so this is made for the first note.
var audio: AudioContext? = none

pub fn toggle() { @muting.set(not @is_muted) }

pub fn play_throw() { play([330.0, 494.0]) }

pub fn play_contact(event: Event) {
  match event {
    :warmed => play([784.0, 1175.0])
    :passed(_, :not_hers) => play([440.0])
    :passed(_, _) => play([466.0, 349.0])
    :ended(:caught) => play([523.0, 659.0, 784.0, 1047.0])
    :ended(_) => play([147.0, 110.0])
  }
}

fn play(frequencies: [F64]) {
  claim before Speaker.sound(_) { not @is_muted }

  if @is_muted { return }
  Speaker.sound(frequencies)
}

// Tests put their own speaker in the browser's place, to hear what's played.
pub port Speaker {
  sound(frequencies: [F64])
}

pub data BrowserSpeaker {}

pub BrowserSpeaker is Speaker {
  fn sound(self, frequencies: [F64]) { play_notes(frequencies) }
}

fn play_notes(frequencies: [F64]) {
  if @audio is none and window.supports("AudioContext") { @audio = AudioContext() }
  context = @audio else return
  for index, frequency in frequencies {
    play_note(context, frequency, context.current_time + 0.08 * F64(index))
  }
}

fn play_note(context: AudioContext, frequency: F64, start: F64) {
  tone = OscillatorNode(context, frequency: frequency, type: :triangle)
  volume = GainNode(context)
  volume.gain.set_value_at_time(0.14, start)
  volume.gain.exponential_ramp_to_value_at_time(0.001, start + 0.35)
  tone.connect(volume)
  volume.connect(context.destination)
  tone.start(start)
  tone.stop(start + 0.35)
}
