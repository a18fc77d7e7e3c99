// Keeps what can be read of a damaged save.
import json { Json, Node, Tree }
import ./game { Move }
import ./hybrids { Hybrid }
import ./play { Play, Setup }
import ./progress { Progress, mode_of }
import ./tales { Tale }

pub fn read_save(text: Str) -> Progress? {
  // A sound save is read just as it always was.
  claim if json.try_decode<Progress>(text) is some(sound) { result == sound }

  if json.try_decode<Progress>(text) is some(sound) { sound } else { salvage(text) }
}

// Returns none if there isn't a game, a win, a best score or a hybrid to keep.
fn salvage(text: Str) -> Progress? {
  open = read_play(part(text, "current").root())
  shelf = items_of(part(text, "shelf").root()).filter_map(read_play)
  var kept = Progress {
    tales_won: items_of(part(text, "tales_won").root()).filter_map(read<Tale>),
    album: items_of(part(text, "album").root()).filter_map(read<Hybrid>),
  }

  for (number, best) in items_of(part(text, "best_scores").root()).filter_map(read<(Int, Int)>) {
    kept.best_scores[number] = max(best, kept.best_scores.get(number) else best)
  }

  if open is none and shelf.is_empty() and kept == Progress {} { return none }
  (kept.current, kept.shelf) = arrange(open, shelf)
  kept
}

// The game to show and the ones to shelve. If the open game was lost, a tale takes its place.
fn arrange(open: Play?, take shelf: List<Play>) -> (Play, List<Play>) {
  claim if open is some(play) { result == (play, old shelf) }
  claim if open is none { mode_of(result.0.setup) == :tales }

  // No game that could be read is lost, or hidden behind a new tale.
  claim every play in old shelf { play == result.0 or result.1.has(play) }
  claim if open is none and (old shelf).any(play => mode_of(play.setup) == :tales) {
    is_permutation([result.0] + result.1, old shelf)
  }

  if open is some(play) { return (play, shelf) }
  at = shelf.find_where(play => mode_of(play.setup) == :tales)
    else return (Progress {}.current, shelf)
  tale = shelf.remove(at)
  (tale, shelf)
}

fn read_play(node: Node) -> Play? {
  var play = Play { setup: try read<Setup>(node.at("setup")) }
  for move in items_of(node.at("moves")) { play.moves.push(read<Move>(move) else break) }
  play
}

fn read<T: Json + Owned>(node: Node) -> T? {
  node.decode<T>() catch _ { return none }
}

fn items_of(node: Node) -> List<Node> { node.as_list()?.list() else [] }

// One of the save's parts, up to where it stops being JSON. It's looked for by its name, so that a
// garbled part doesn't hide those after it.
fn part(text: Str, name: Str) -> Tree {
  for after_name in text.split_text(json.quote(name))[1..] {
    rest = after_name.trim().strip_prefix(":") else continue
    sound = rest.first_bytes(json.find_error(rest, false)?.offset else rest.size)

    // This leaves out a number that's cut short, and no saved name is the start of another.
    closed = json.complete_partial(sound) else break
    return json.parse(closed).tree() catch _ { break }
  }

  :null
}
