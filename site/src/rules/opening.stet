// How every save is opened, and when the player is warned that it's damaged.
import json
import ./hybrids { Hybrid }
import ./progress { Progress, has_no_repeats, has_one_game_a_mode }
import ./salvage { salvage }

// A save is taken as it stands if it can be, and otherwise it's salvaged. Returns none if that
// finds nothing to keep.
pub fn read_save(text: Str) -> Progress? {
  // A save that decodes, and repeats no mode or hybrid, is never altered.
  claim if json.try_decode<Progress>(text) is some(decoded) {
    if has_one_game_a_mode(decoded) and has_no_repeats(decoded.album) { result == decoded }
  }

  // Whatever the text, no game can hide another or be lost to it, and no hybrid counts twice.
  claim if result is some(opened) { has_one_game_a_mode(opened) }
  claim if result is some(opened) { has_no_repeats(opened.album) }

  count_hybrids_once(try (as_it_stands(text) else salvage(text)))
}

// The player is warned if a save has to be salvaged, and also if it has an unknown name or a null,
// which decoding takes as nothing saved. A repeated hybrid loses nothing, so it isn't damage.
pub fn is_damaged(text: Str) -> Bool {
  progress = as_it_stands(text) else return true

  // json.decode_strict would find these too, but it makes the page a quarter larger.
  written = json.encode(progress)
  known = Set.of(written.split_text("\""))

  // Every second piece is what's between two quotes.
  for at, piece in text.split_text("\"") {
    is_lost = if at % 2 == 1 { not known.has(piece) } else { piece.contains("null") }
    if is_lost { return true }
  }

  false
}

// Decoding isn't enough, since it fills in a missing open game with the first tale. That would hide
// a tale on the shelf, which salvage opens instead.
fn as_it_stands(text: Str) -> Progress? {
  progress = try json.try_decode<Progress>(text)
  if has_one_game_a_mode(progress) { progress } else { none }
}

fn count_hybrids_once(take progress: Progress) -> Progress {
  claim has_no_repeats(result.album)
  claim result == Progress { ..old progress, album: result.album }
  claim every hybrid: Hybrid { result.album.has(hybrid) == old progress.album.has(hybrid) }

  progress.album = Set.of(progress.album).keys()
  progress
}
