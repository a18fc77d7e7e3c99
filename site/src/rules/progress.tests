import ./fox { fox_moves }
import ./land { Tile }

const tea_for_two = Move.place(Tile.tanuki, 27)

test "each mode keeps its game while another is played" {
  var progress = Progress {}
  expect progress.make(tea_for_two)
  progress.start(:sandbox(5))
  progress.switch_to(:festival)
  expect progress.current == Play { setup: :festival(1) }
  progress.switch_to(:tales)
  expect progress.current.moves == [tea_for_two]
  progress.switch_to(:sandbox)
  expect progress.current.setup == :sandbox(5) and progress.shelf.size == 2
}

test "a tale counts once however often it's won, and not at all if it's lost" {
  var progress = Progress {}
  expect progress.make(:place(:tanuki, 18)) and progress.tales_won.is_empty()
  for _ in 0..2 {
    progress.current.undo()
    expect progress.make(tea_for_two) and progress.tales_won == [:tea]
  }
}

fn finish_festival(edit progress: Progress) -> Int {
  progress.start(:festival(2))
  for move in fox_moves(2) { expect progress.make(move) }
  progress.current.game().score()
}

test "a finished festival sets its valley's best score, unless there's a better one" {
  var progress = Progress {}
  score = finish_festival(edit progress)
  expect progress.best_scores.size == 1 and progress.best_scores.get(2) == score
  progress.best_scores[2] = score + 1
  _ = finish_festival(edit progress)
  expect progress.best_scores.get(2) == score + 1
}

test "progress reads back as it was saved" (progress: Progress) {
  expect json.try_decode<Progress>(json.encode(progress)) == progress
}
