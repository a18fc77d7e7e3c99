// Keeps what can be kept of a save that won't open as it stands. opening.stet says which those are.
import json { Json }
import ./game { Move }
import ./hybrids { Hybrid }
import ./play { Play, Setup }
import ./progress { Mode, Progress, has_one_game_a_mode, mode_of }
import ./tales { Tale }

// Returns none if there isn't a game, a win, a best score or a hybrid to keep.
pub fn salvage(text: Str) -> Progress? {
  claim if result is some(kept) { has_one_game_a_mode(kept) }

  drop_extra_games(try readable_parts(text))
}

// Of a mode's games, this keeps the open one, or else the one that was shelved last.
fn drop_extra_games(take progress: Progress) -> Progress {
  claim has_one_game_a_mode(result)
  claim result == Progress { ..old progress, shelf: result.shelf }
  claim every at, play in old progress.shelf {
    result.shelf.has(play)
      or ((old progress.shelf)[at + 1..] + [result.current]).any(
        later => mode_of(later.setup) == mode_of(play.setup)
      )
  }

  if not has_one_game_a_mode(progress) {
    progress.shelf = Mode.all
      .filter(mode => mode != mode_of(progress.current.setup))
      .filter_map(mode => progress.shelf.last_where(play => mode_of(play.setup) == mode))
  }

  progress
}

fn readable_parts(text: Str) -> Progress? {
  open = read_play(part(text, "current"))
  shelf = pieces(part(text, "shelf"), '[').filter_map(read_play)
  var kept = Progress {
    tales_won: readable<Tale>(part(text, "tales_won")),
    album: readable<Hybrid>(part(text, "album")),
  }

  for (number, best) in readable<(Int, Int)>(part(text, "best_scores")) {
    kept.best_scores[number] = max(best, kept.best_scores.get(number) else best)
  }

  if open is none and shelf.is_empty() and kept == Progress {} { return none }
  (kept.current, kept.shelf) = arrange(open, shelf)
  kept
}

// The game to show and the ones to shelve. If the open game was lost, a tale takes its place.
fn arrange(open: Play?, take shelf: List<Play>) -> (Play, List<Play>) {
  claim if open is some(play) { result == (play, old shelf) }
  claim if open is none { mode_of(result.0.setup) == :tales }

  // No game that could be read is lost, or hidden behind a new tale.
  claim every play in old shelf { play == result.0 or result.1.has(play) }
  claim if open is none and (old shelf).any(play => mode_of(play.setup) == :tales) {
    is_permutation([result.0] + result.1, old shelf)
  }

  if open is some(play) { return (play, shelf) }
  at = shelf.find_where(play => mode_of(play.setup) == :tales)
    else return (Progress {}.current, shelf)
  tale = shelf.remove(at)
  (tale, shelf)
}

fn read_play(text: Str) -> Play? {
  members = pieces(text, '{')
  setup = member(members, "setup")
  if json.try_decode<Setup>(setup) is some(sound) {
    return Play { setup: sound, moves: read_moves(member(members, "moves")) }
  }

  // A carried village's first moves are its festival's, and nothing stands without those before it.
  [number, moves, ..] = pieces(member(pieces(setup, '{'), "carried"), '[') else return none
  Play { setup: :carried(try json.try_decode<Int>(number), read_moves(moves)) }
}

fn read_moves(list: Str) -> List<Move> {
  var moves = List<Move>()
  for move in pieces(list, '[') { moves.push(json.try_decode<Move>(move) else break) }
  moves
}

fn readable<T: Json + Owned>(list: Str) -> List<T> {
  pieces(list, '[').filter_map(item => json.try_decode<T>(item))
}

// The text from the start of one of the save's parts, or an empty one if it's missing. It's looked
// for by its name, so that a garbled part doesn't hide those after it.
fn part(text: Str, name: Str) -> Str {
  var rest = text
  while rest.cut_text("\"{name}\"").1 is some(after) {
    if after.trim().strip_prefix(":") is some(value) { return value }
    rest = after
  }

  ""
}

fn member(members: [Str], name: Str) -> Str {
  part(members.first_where(member => member.starts_with("\"{name}\"")) else "", name)
}

// The items of the list, or the members of the object, that the text begins with. A JSON parser
// would refuse them all if one were garbled or cut short.
fn pieces(text: Str, opener: u8) -> List<Str> {
  inside = text.trim()
  var found = List<Str>()
  if inside.bytes.first() != opener { return found }
  var start = 1, end = inside.size, depth = 0, is_quoted = false, is_escaped = false
  for at, byte in inside.bytes {
    if is_quoted {
      is_quoted = is_escaped or byte != '"'
      is_escaped = not is_escaped and byte == '\\'
      continue
    }

    match byte {
      '"' => is_quoted = true
      '[' | '{' => depth += 1
      ']' | '}' => depth -= 1
      ',' if depth == 1 => {
        found.push(inside[start..at].trim())
        start = at + 1
      }
      else => {}
    }

    if depth == 0 {
      end = at
      break
    }
  }

  found.push(inside[start..end].trim())
  found
}
