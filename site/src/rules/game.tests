import ./land { read_map }
import ./tales { Tale }
import ./valley

const house = Tile.building(:house)
const bridge = Tile.building(:bridge)

fn two_days() -> Game {
  Game(read_map(" . . . . ."), :carts([[house, Tile.tanuki], [Tile.tanuki]]))
}

test "night falls when the cart is empty, and each night adds the village's joy to the score" {
  var game = two_days()
  expect game.play(:place(house, 1)) and game.hand == [:tanuki] and not game.is_night
  expect game.play(:place(:tanuki, 0)) and game.is_night and game.day() == 1
  expect game.nights == [6] and not game.is_over()

  expect game.play(:dawn) and game.day() == 2
  expect game.play(:place(:tanuki, 2))
  expect game.nights == [6, 9] and game.score() == 15 and game.is_over()
  expect game.turns.map(turn => turn.joy_gained) == [0, 6, 3]
  expect not game.play(:dawn)
}

fn after_shrine(picture: Str) -> Game {
  Game(read_map(picture), :endless).after(:place(:building(:shrine), 0)) else panic("no room")
}

test "each change after the first earns applause, which counts toward the score" {
  pictures = [" .", " . T", " . T T", " . T T T"]
  expect pictures.map(picture => after_shrine(picture).applause()) == [0, 0, 5, 10]

  // The shrine has company, the house has tea and a blessing, and the kettle has water and company.
  expect after_shrine(" . T T T").after(:dusk)?.score() == 15 + 10
}

// Places the tile, and returns its applause and the plots whose changes would have happened anyway.
fn take_turn(edit game: Game, tile: Tile, name: Str) -> (Int, Text) {
  spot = grid.all_spots.first_where(spot => grid.name_of(spot) == name) else panic("no such plot")
  before = game.applause()
  expect game.play(:place(tile, spot))
  turn = game.turns.last() else panic("the turn wasn't recorded")
  (game.applause() - before, turn.anyway.map(change => grid.name_of(change.spot)).join(" "))
}

test "a knot of tanuki that never settles earns nothing for the tiles that don't touch it" {
  var game = valley.festival(1)
  expect take_turn(edit game, :tanuki, "B5") == (0, "")
  expect take_turn(edit game, :tanuki, "C6") == (5, "")

  // C6 would have changed with D4 empty too, but to another shape.
  expect ripple.without_tile(game.village.land, 27)[42].piece == Piece.tanuki([:house, :kettle])
  expect take_turn(edit game, :tanuki, "D4") == (10, "")
  expect game.village.land[42].piece == Piece.tanuki([:kettle, :lantern])

  expect take_turn(edit game, house, "D5") == (0, "B5 C6")
  expect take_turn(edit game, :building(:kettle), "F6") == (0, "D4 B5")
  expect (game.joy(), game.applause(), game.score()) == (24, 15, 39)

  expect game.play(:dawn)
  day_two = [(Tile.tanuki, "E6"), (bridge, "E5"), (:tanuki, "E4"), (:tanuki, "F4"), (house, "G2")]
  expect day_two.map(((tile, name)) => take_turn(edit game, tile, name).0) == [0, 0, 5, 5, 0]
  expect (game.joy(), game.applause(), game.score()) == (44, 25, 93)
}

test "a change that would have happened anyway still counts toward the longest ripple" {
  // These tanuki have yet to listen, and the well is out of their reach.
  game = Game(read_map(" . . S T T T"), :endless).after(:place(:building(:well), 0))
  expect game?.longest_ripple() == 3 and game?.applause() == 0
}

test "a move out of turn is refused" {
  var game = two_days()
  expect not game.play(:dawn) and not game.play(:dusk)
  expect not game.play(:place(:building(:well), 0))
  expect game.play(:place(house, 0))
  expect not game.play(:place(house, 1)) and not game.play(:place(:tanuki, 0))
}

test "a tile with nowhere to go doesn't hold up the night" {
  var game = Game(read_map(" . ~"), :carts([[bridge, Tile.tanuki], [bridge], [house]]))
  expect game.play(:place(:tanuki, 1)) and game.is_night
  expect game.play(:dawn) and game.is_night and game.day() == 2
  expect game.play(:dawn) and game.hand == [house] and not game.is_night
}

test "an endless supply never runs out, and night comes when it's called" {
  var game = Game(read_map(" . . ."), :endless)
  expect game.play(:place(house, 0)) and game.play(:place(house, 1)) and game.hand.size == 7
  expect game.play(:dusk) and not game.is_over()
  expect not game.play(:place(house, 2)) and not game.play(:dusk)
  expect game.play(:dawn) and game.play(:place(house, 2)) and not game.is_night
}

test "a turn can be wound back a change at a time" {
  var game = Game(read_map(" . T T"), :endless)
  expect game.play(:place(:building(:shrine), 0))
  forms = [2, 1, 0].map(count => game.land_before_last(count)[1..3].map(plot => plot.form()))
  expect forms == [[none, none], [Form.house, none], [Form.house, Form.kettle]]
  expect [9, 2, 1, 0].map(count => game.applause_before_last(count)) == [0, 0, 0, 5]
}

fn guest_of(game: Game) -> Tile { :guest(game.waiting else panic("nobody is waiting")) }

// Valley 7's guest is at D5, beside two Kettlebridges, and only the footbridge is left in hand.
fn pleased_before_dusk() -> Game {
  var game = valley.festival(7), joys = List<Int>()
  for (tile, name) in [
    (Tile.tanuki, "D6"),
    (guest_of(game), "D5"),
    (:tanuki, "E6"),
    (:tanuki, "B5"),
    (:building(:lantern), "C7"),
  ] {
    _ = take_turn(edit game, tile, name)
    joys.push(game.joy())
  }

  expect joys == [9, 10, 10, 16, 19] and game.score() == 0 and game.hand == [bridge]
  game
}

test "a guest who's pleased at dusk gives one gift, and leaves at dawn without a ripple" {
  var game = pleased_before_dusk()
  _ = take_turn(edit game, bridge, "E1")
  expect game.nights == [19] and game.visits == [:pleased] and game.score() == 49

  expect game.play(:dawn) and game.joy() == 17
  kettlebridge = Piece.tanuki([:kettle, :bridge])
  expect [35, 43, 44].map(spot => game.village.land[spot].piece)
    == [none, kettlebridge, kettlebridge]
  expect take_turn(edit game, house, "D5") == (0, "D6 E6")
  expect game.joy() == 36 and game.score() == 49
}

test "a guest whose hybrid is lost in the day's last ripple gives nothing" {
  var game = pleased_before_dusk()
  _ = take_turn(edit game, bridge, "E7")
  expect game.nights == [36] and game.visits == [:disappointed]
  expect game.applause() == 5 and game.score() == 41
}

test "seating a guest is a turn, which can earn applause or make too great a muddle" {
  var game = valley.festival(7)
  guest = guest_of(game)
  _ = take_turn(edit game, :tanuki, "C7")
  _ = take_turn(edit game, guest, "D6")
  expect game.village.land[50].piece == Piece.tanuki([:kettle, :bridge, :lantern])
  expect game.joy() == 11 and not is_pleased(game.village.land)

  game = valley.festival(7)
  _ = take_turn(edit game, :tanuki, "D6")
  _ = take_turn(edit game, :tanuki, "E6")
  expect take_turn(edit game, guest, "D5") == (5, "")
  expect [43, 44].all(spot => game.village.land[spot].piece == Piece.tanuki([:kettle, :bridge]))
}

test "a guest is seated once, and only on its own day" {
  var game = valley.festival(1)
  (first, second) = (Tile.guest(game.guests[0]), Tile.guest(game.guests[1]))
  expect not game.allows(:place(second, 17))
  expect game.after(:place(first, 17))?.allows(:place(first, 18)) == false

  for (tile, name) in [
    (Tile.tanuki, "B5"),
    (:tanuki, "C6"),
    (:tanuki, "D4"),
    (house, "D5"),
    (:building(:kettle), "F6"),
  ] {
    _ = take_turn(edit game, tile, name)
  }

  expect game.visits == [:passed_by] and game.score() == 39 and not game.allows(:place(first, 17))
  expect game.play(:dawn) and not game.allows(:place(first, 17)) and game.allows(:place(second, 17))
}

test "a guest on the last meadow brings the night, and one with no day at all passes by" {
  var game = Game(read_map(" ."), :carts([[house], [bridge], [house]]), guests: guests.coming_to(1))
  expect game.play(:place(guest_of(game), 0)) and game.is_night
  expect game.play(:dawn) and game.is_night
  expect game.play(:dawn) and game.play(:place(house, 0))
  expect game.visits == [:disappointed, :passed_by, :passed_by]
}

test "the tales and free build have no guests" {
  for game in Tale.all.map(tale => tale.start()) + [valley.sandbox(7)] {
    expect game.guests.is_empty() and game.choices() == game.hand
  }
}
