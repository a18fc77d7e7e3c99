import ../land { read_map }
import ../valley

fn after_shrine(picture: Str) -> Game {
  Game(read_map(picture), :endless).after(:place(:building(:shrine), 0)) else panic("no room")
}

test "each change after the first earns applause, which counts toward the score" {
  pictures = [" .", " . T", " . T T", " . T T T"]
  expect pictures.map(picture => after_shrine(picture).applause()) == [0, 0, 5, 10]

  // The shrine has company, the house has tea and a blessing, and the kettle has water and company.
  expect after_shrine(" . T T T").after(:dusk)?.score() == 15 + 10
}

test "a knot of tanuki that never settles earns nothing for the tiles that don't touch it" {
  var game = valley.festival(1)
  expect take_turn(edit game, :tanuki, "B5") == (0, "")
  expect take_turn(edit game, :tanuki, "C6") == (5, "")

  // C6 would have changed with D4 empty too, but to another shape.
  expect ripple.without_tile(game.village.land, 27)[42].piece == Piece.tanuki([:house, :kettle])
  expect take_turn(edit game, :tanuki, "D4") == (10, "")
  expect game.village.land[42].piece == Piece.tanuki([:kettle, :lantern])

  expect take_turn(edit game, house, "D5") == (0, "B5 C6")
  expect take_turn(edit game, :building(:kettle), "F6") == (0, "D4 B5")
  expect (game.joy(), game.applause(), game.score()) == (24, 15, 39)

  expect game.play(:dawn)
  day_two = [(Tile.tanuki, "E6"), (bridge, "E5"), (:tanuki, "E4"), (:tanuki, "F4"), (house, "G2")]
  expect day_two.map(((tile, name)) => take_turn(edit game, tile, name).0) == [0, 0, 5, 5, 0]
  expect (game.joy(), game.applause(), game.score()) == (44, 25, 93)
}

test "a change that would have happened anyway still counts toward the longest ripple" {
  // These tanuki have yet to listen, and the well is out of their reach.
  game = Game(read_map(" . . S T T T"), :endless).after(:place(:building(:well), 0))
  expect game?.longest_ripple() == 3 and game?.applause() == 0
}
