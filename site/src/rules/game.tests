import ./land { read_map }

const house = Tile.building(:house)
const bridge = Tile.building(:bridge)

fn two_days() -> Game {
  Game(read_map(" . . . . ."), :carts([[house, Tile.tanuki], [Tile.tanuki]]))
}

test "night falls when the cart is empty, and each night adds the village's joy to the score" {
  var game = two_days()
  expect game.play(:place(house, 1)) and game.hand == [:tanuki] and not game.is_night
  expect game.play(:place(:tanuki, 0)) and game.is_night and game.day() == 1
  expect game.nights == [6] and not game.is_over()

  expect game.play(:dawn) and game.day() == 2
  expect game.play(:place(:tanuki, 2))
  expect game.nights == [6, 9] and game.score() == 15 and game.is_over()
  expect game.turns.map(turn => turn.joy_gained) == [0, 6, 3]
  expect not game.play(:dawn)
}

fn after_shrine(picture: Str) -> Game {
  Game(read_map(picture), :endless).after(:place(:building(:shrine), 0)) else panic("no room")
}

test "each change after the first earns applause, which counts toward the score" {
  pictures = [" .", " . T", " . T T", " . T T T"]
  expect pictures.map(picture => after_shrine(picture).applause()) == [0, 0, 5, 10]

  // The shrine has company, the house has tea and a blessing, and the kettle has water and company.
  expect after_shrine(" . T T T").after(:dusk)?.score() == 15 + 10
}

test "a move out of turn is refused" {
  var game = two_days()
  expect not game.play(:dawn) and not game.play(:dusk)
  expect not game.play(:place(:building(:well), 0))
  expect game.play(:place(house, 0))
  expect not game.play(:place(house, 1)) and not game.play(:place(:tanuki, 0))
}

test "a tile with nowhere to go doesn't hold up the night" {
  var game = Game(read_map(" . ~"), :carts([[bridge, Tile.tanuki], [bridge], [house]]))
  expect game.play(:place(:tanuki, 1)) and game.is_night
  expect game.play(:dawn) and game.is_night and game.day() == 2
  expect game.play(:dawn) and game.hand == [house] and not game.is_night
}

test "an endless supply never runs out, and night comes when it's called" {
  var game = Game(read_map(" . . ."), :endless)
  expect game.play(:place(house, 0)) and game.play(:place(house, 1)) and game.hand.size == 7
  expect game.play(:dusk) and not game.is_over()
  expect not game.play(:place(house, 2)) and not game.play(:dusk)
  expect game.play(:dawn) and game.play(:place(house, 2)) and not game.is_night
}

test "a turn can be wound back a change at a time" {
  var game = Game(read_map(" . T T"), :endless)
  expect game.play(:place(:building(:shrine), 0))
  forms = [2, 1, 0].map(count => game.land_before_last(count)[1..3].map(plot => plot.form()))
  expect forms == [[none, none], [Form.house, none], [Form.house, Form.kettle]]
}
