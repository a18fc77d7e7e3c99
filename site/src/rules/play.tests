fn place_somewhere(edit play: Play) {
  game = play.game()
  spot = game.village.spots_for(game.hand[0])[0]
  expect play.make(:place(game.hand[0], spot)) == play.game()
}

test "undo goes back over a night to the last tile of the day before" {
  var play = Play { setup: :festival(3) }
  for _ in 0..4 { place_somewhere(edit play) }
  before = play.game()
  place_somewhere(edit play)
  expect play.make(:dawn)?.day() == 2
  play.undo()
  expect play.game() == before
}

test "a refused move isn't recorded, and leaves nothing to undo" {
  var play = Play { setup: :sandbox(3) }
  expect play.make(:place(Tile.tanuki, 0)) is none
  expect play.moves.is_empty() and not play.can_undo()
}

test "moves that were edited into a save are skipped if they'd break a rule" {
  house = Tile.building(:house)
  fair: List<Move> = [Move.place(house, 17)]

  // These are on the shrine, on the stream, a tile that isn't in hand, and a dusk and a dawn.
  unfair: List<Move> = [
    Move.place(house, 34),
    Move.place(house, 20),
    Move.place(:building(:well), 18),
    Move.dusk,
    Move.dawn,
  ]
  game = Play { setup: :festival(1), moves: unfair + fair + fair }.game()
  expect game == Play { setup: :festival(1), moves: fair }.game() and game.turns.size == 1
}

test "Undo in free build takes back the nights that were called since the last tile" {
  expect undo_restores_the_game(Play { setup: :sandbox(1) }, :tanuki, 27, [:dusk, :dawn, :dusk])
}
