// The browser's sound. It's behind a port so that a test can listen.
import browser

// One note, which slides from one pitch to the other as it fades.
pub data Note { from: F64, to: F64, loudness: F64, seconds: F64 }

pub port Speaker {
  // A browser allows sound only after a click or a key press, so call this in answer to one.
  wake()

  // This is silent until the speaker has been woken.
  play(note: Note)
}

var audio: AudioContext? = none

pub data BrowserSpeaker {}

pub BrowserSpeaker is Speaker {
  fn wake(self) {
    if speaker.audio is none and window.supports("AudioContext") { speaker.audio = AudioContext() }
  }

  fn play(self, note: Note) {
    context = speaker.audio else return
    now = context.current_time
    tone = OscillatorNode(context, type: :triangle)
    tone.frequency.set_value_at_time(note.from, now)
    tone.frequency.exponential_ramp_to_value_at_time(note.to, now + note.seconds)
    volume = GainNode(context)
    volume.gain.set_value_at_time(note.loudness, now)
    volume.gain.exponential_ramp_to_value_at_time(0.001, now + note.seconds)
    tone.connect(volume)
    volume.connect(context.destination)
    tone.start(now)
    tone.stop(now + note.seconds)
  }
}
