import ./land { read_map }

const house = Tile.building(:house)
const bridge = Tile.building(:bridge)

// Places the tile, and returns its applause and the plots whose changes would have happened anyway.
fn take_turn(edit game: Game, tile: Tile, name: Str) -> (Int, Text) {
  spot = grid.all_spots.first_where(spot => grid.name_of(spot) == name) else panic("no such plot")
  before = game.applause()
  expect game.play(:place(tile, spot))
  turn = game.turns.last() else panic("the turn wasn't recorded")
  (game.applause() - before, turn.anyway.map(change => grid.name_of(change.spot)).join(" "))
}

fn two_days() -> Game {
  Game(read_map(" . . . . ."), :carts([[house, Tile.tanuki], [Tile.tanuki]]))
}

test "night falls when the cart is empty, and each night adds the village's joy to the score" {
  var game = two_days()
  expect game.play(:place(house, 1)) and game.hand == [:tanuki] and not game.is_night
  expect game.play(:place(:tanuki, 0)) and game.is_night and game.day() == 1
  expect game.nights == [6] and not game.is_over()

  expect game.play(:dawn) and game.day() == 2
  expect game.play(:place(:tanuki, 2))
  expect game.nights == [6, 9] and game.score() == 15 and game.is_over()
  expect game.turns.map(turn => turn.joy_gained) == [0, 6, 3]
  expect not game.play(:dawn)
}

test "a move out of turn is refused" {
  var game = two_days()
  expect not game.play(:dawn) and not game.play(:dusk)
  expect not game.play(:place(:building(:well), 0))
  expect game.play(:place(house, 0))
  expect not game.play(:place(house, 1)) and not game.play(:place(:tanuki, 0))
}

test "a tile with nowhere to go doesn't hold up the night" {
  var game = Game(read_map(" . ~"), :carts([[bridge, Tile.tanuki], [bridge], [house]]))
  expect game.play(:place(:tanuki, 1)) and game.is_night
  expect game.play(:dawn) and game.is_night and game.day() == 2
  expect game.play(:dawn) and game.hand == [house] and not game.is_night
}

test "an endless supply never runs out, and night comes when it's called" {
  var game = Game(read_map(" . . ."), :endless)
  expect game.play(:place(house, 0)) and game.play(:place(house, 1)) and game.hand.size == 7
  expect game.play(:dusk) and not game.is_over()
  expect not game.play(:place(house, 2)) and not game.play(:dusk)
  expect game.play(:dawn) and game.play(:place(house, 2)) and not game.is_night
}
