import ./game { Move }
import ./play { Play, Setup }
import ./progress { mode_of }
import ./salvage { sound, without_extra_games }
import ./saves { carried_village, three_games }

test "whatever the page has saved is sound, however it's spaced" (drawn: Progress) {
  progress = count_hybrids_once(without_extra_games(drawn))
  written = json.encode(progress)
  for text in [written, json.pretty(written)] {
    expect not is_damaged(text) and read_save(text) == progress
  }
}

test "a garbled save is sound just when the library's strict reader says so" (place: u16) {
  at = Int(place) % three_games.trim().size
  text = three_games[..at] + "x" + three_games[at + 1..]
  strictly = some(json.decode_strict<Progress>(text)) catch _ { none }
  opened_quietly = if is_damaged(text) { none } else { read_save(text) }
  expect opened_quietly == strictly
}

test "whichever letter is damaged, a game that's played afterward is as it was left" {
  text = each(three_games, carried_village).trim()
  letter = each("x", "", "\"", "}")
  for at in 0..text.size {
    var progress = read_save(text[..at] + letter + text[at + 1..]) else Progress {}
    games = [Setup.tale(:feast), Setup.festival(3), Setup.sandbox(3)].map(setup => Play {
      setup,
      moves: [Move.place(:tanuki, 18)],
    })

    for game in games {
      progress.start(game.setup)
      progress.current.moves = game.moves
    }

    progress = read_save(json.encode(progress)) else panic("it was saved")
    for game in games {
      progress.switch_to(mode_of(game.setup))
      expect progress.current == game
    }
  }
}

test "a garbled letter in the open game's name opens the tale that was left on the shelf" {
  at = 2 + each(0.."current".size)
  text = three_games[..at] + each("x", "") + three_games[at + 1..]
  expect read_save(text)
    == Progress { ..sound(), current: sound().shelf[0], shelf: [sound().shelf[1]] }
}

test "a save with two tales counts as damaged, and keeps the one that was played last" {
  (left, played) =
    (sound().shelf[0], Play { setup: :tale(:feast), moves: [Move.place(:tanuki, 18)] })
  festival = sound().shelf[1]
  for (current, shelf, kept) in [
    (played, [left, festival], festival),
    (festival, [left, played], played),
  ] {
    text = json.encode(Progress { ..sound(), current, shelf })
    expect is_damaged(text)
    expect read_save(text) == Progress { ..sound(), current, shelf: [kept] }
  }
}
