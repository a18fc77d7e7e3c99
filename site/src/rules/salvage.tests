import ./saves { carried_village, three_games }

pub fn sound() -> Progress {
  json.try_decode<Progress>(three_games) else panic("it's a sound save")
}

pub fn without_extra_games(progress: Progress) -> Progress { drop_extra_games(progress) }

// The old save with one piece of its text replaced.
fn damaged(piece: Str, by: Str) -> Progress {
  expect three_games.split_text(piece).size == 2
  salvage(three_games.replace(piece, by)) else panic("nothing was kept")
}

test "a game keeps its moves up to the first bad one, and the wins around a bad one are kept" {
  kept = salvage(
    `{"current":{"setup":{"festival":3},"moves":[{"place":["tanuki",26]},{"place":["tanuki",99]},{"place":["tanuki",27]}]},"tales_won":["tea","nonsense","halves"],"best_scores":[[1,400]]}`
  ) else panic("nothing was kept")
  expect kept.current == Play { setup: :festival(3), moves: [Move.place(:tanuki, 26)] }
  expect kept.tales_won == [:tea, :halves] and kept.bests_in_order() == [(1, 400)]
}

test "one bad value costs only itself, or the moves after it" {
  bad = each(
    `"nonsense"`,
    "null",
    "2.5",
    "true",
    "[]",
    "\{}",
    "[[1,2,3]]",
    "99999999999999999999",
    "NaN",
    "",
    `"茶\"],[\\"`,
  )
  var rest = sound()
  _ = rest.album.remove(1)
  expect damaged(`"kettle_lantern"`, bad) == rest
  expect damaged(`"tea"`, bad) == Progress { ..sound(), tales_won: [:uproar] }
  expect damaged(`[12,366]`, "[3,{bad}],{bad},[12,366],[{bad},3]") == sound()

  rest = sound()
  rest.shelf[1].moves.truncate(3)
  expect damaged(`51]},{"place":[{"building":"kettle"}`, `51]},{"place":[` + bad) == rest

  rest = sound()
  _ = rest.shelf.remove(1)
  expect damaged(`"festival":12`, `"festival":` + bad) == rest

  rest = sound()
  _ = rest.shelf.remove(0)
  expect damaged(`"tale":"uproar"`, `"tale":` + bad) == rest
}

test "if the open game is dropped, the tale that was left on the shelf is opened" {
  kept = damaged(`"sandbox":5`, `"sandbox":"five"`)
  expect kept == Progress { ..sound(), current: sound().shelf[0], shelf: [sound().shelf[1]] }

  without_tale = salvage(`{"current":7,"shelf":[{"setup":{"sandbox":2},"moves":7}]}`)
  expect without_tale == Progress { shelf: [Play { setup: :sandbox(2) }] }
}

test "a village that was carried over keeps its moves up to the first bad one, its festival's too" {
  whole = json.decode<Progress>(carried_village)
  kept = salvage(carried_village.replace(`"house"},27]`, `"house"},99]`))
  expect kept
    == Progress { ..whole, current: Play { ..whole.current, moves: whole.current.moves[..1] } }

  before_kettle = Play { setup: :carried(12, sound().shelf[1].moves[..3]) }
  expect salvage(carried_village.replace(`"kettle"`, `"kettel"`))
    == Progress { ..whole, current: before_kettle }
  expect salvage(carried_village.split_text("kettle")[0]) == Progress { current: before_kettle }

  expect salvage(carried_village.replace(`"carried":[12`, `"carried":["twelve"`))
    == Progress { ..whole, current: Progress {}.current }
}

test "a part that's garbled doesn't hide the parts after it" {
  var rest = sound()
  rest.current.moves.truncate(1)
  expect damaged(`["tanuki",32]`, `["tanuki",3"#`) == rest
  expect damaged(`["tea","uproar"]`, `"album"`) == Progress { ..sound(), tales_won: [] }
  expect damaged(`"album":`, "\n \"album\" : ") == sound()
}

test "a valley that's listed twice keeps its better score" {
  expect damaged(`[12,366]`, `[12,300],[12,366],[12,5]`) == sound()
}

test "there may be nothing to keep" {
  text = each("", "tea", "7", "[]", `{"current":`, `{"current":{"setup":{"tale":"lost"}}}`)
  expect salvage(text) is none
}

test "a save that's cut short anywhere keeps what came before, and nothing that it didn't have" {
  whole = sound()
  games = whole.shelf + [whole.current]
  var most_moves = 0
  for size in 0..=three_games.size {
    kept = salvage(three_games[..size]) else {
      expect size <= `{"current":{"setup":{"sandbox":5`.size
      continue
    }

    for play in kept.shelf + [kept.current] {
      expect games.any(game => game.setup == play.setup and game.moves.starts_with(play.moves))
    }

    expect whole.tales_won.starts_with(kept.tales_won) and whole.album.starts_with(kept.album)
    expect kept.best_scores.is_empty() or kept.best_scores == whole.best_scores
    moves = (kept.shelf + [kept.current]).sum(play => play.moves.size)
    expect moves >= most_moves
    most_moves = moves
  }

  expect most_moves == games.sum(play => play.moves.size)
}

test "nothing is lost from a save whose values are all sound" (progress: Progress) {
  expect readable_parts(json.encode(progress)) == progress
}

test "one garbled letter costs at most the part that it's in" (place: u16, letter: Char) {
  at = Int(place) % three_games.trim().size
  kept = salvage(three_games[..at] + "{letter}" + three_games[at + 1..]) else panic("all was lost")
  whole = sound()

  // If the open game is lost, the tale comes off the shelf.
  games = kept.shelf + [kept.current]
  are_whole = [
    games.has(whole.current),
    whole.shelf.all(play => games.has(play)),
    kept.tales_won == whole.tales_won,
    kept.best_scores == whole.best_scores,
    kept.album == whole.album,
  ]
  expect are_whole.count(is_whole => not is_whole) <= 1
}
