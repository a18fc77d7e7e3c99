fn place_somewhere(edit play: Play) {
  game = play.game()
  spot = game.village.spots_for(game.hand[0])[0]
  expect play.make(:place(game.hand[0], spot)) == play.game()
}

test "undo goes back over a night to the last tile of the day before" {
  var play = Play { setup: :festival(3) }
  for _ in 0..4 { place_somewhere(edit play) }
  before = play.game()
  place_somewhere(edit play)
  expect play.make(:dawn)?.day() == 2
  play.undo()
  expect play.game() == before
}

test "a refused move isn't recorded, and leaves nothing to undo" {
  var play = Play { setup: :sandbox(3) }
  expect play.make(:place(Tile.tanuki, 0)) is none
  expect play.moves.is_empty() and not play.can_undo()
}
