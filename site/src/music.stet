// The page's few sounds, which are all made as they're played.
import storage
import ./speaker { Note, Speaker }

live muted = storage.slot("teakettle-muted", false)
pub live is_muted = @muted.value

// Call this for any press that may lead to a sound, since the browser allows none before one.
pub fn wake() {
  if not @is_muted { Speaker.wake() }
}

pub fn toggle() {
  @muted.set(not @is_muted)
  wake()
  knock()
}

// The yo scale of Japanese folk songs, in hertz. Each later octave doubles it.
const scale = [293.66, 329.63, 392.0, 440.0, 493.88]

fn pitch(step: Size) -> F64 {
  scale[step % scale.size] * F64(2.pow(min(step / scale.size, 2)))
}

fn strike(from: F64, to: F64, loudness: F64, seconds: F64) {
  if not @is_muted { Speaker.play(Note { from, to, loudness, seconds }) }
}

pub fn knock() { strike(260.0, 120.0, 0.25, 0.12) }

// A ripple climbs the scale, and a tanuki that gets stuck goes flat.
pub fn pluck(step: Size, is_stuck: Bool) {
  strike(pitch(step), pitch(step) * if is_stuck { 0.7 } else { 1.0 }, 0.14, 0.7)
}

// Each digit is a step of the scale, and a dash holds the note before it.
const tune = "3-3457-54-3-2-0-2-2345-43-2-3---3-3457-87-5-4-3-2-0-2343-20-0---"

// The tune is played once, over a belly drum that goes "pon, poko pon".
pub fn play_dance() {
  for beat, note in tune.bytes {
    if note.to_digit(10) is some(step) { pluck(step, false) }
    if beat % 8 is 0 | 2 | 3 | 4 { strike(170.0, 70.0, 0.3, 0.22) }
    await sleep(200ms)
  }
}
