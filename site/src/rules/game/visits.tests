import ../land { read_map }
import ../tales { Tale }
import ../valley

fn guest_of(game: Game) -> Tile { :guest(game.waiting else panic("nobody is waiting")) }

// Valley 7's guest is at D5, beside two Kettlebridges, and only the footbridge is left in hand.
fn pleased_before_dusk() -> Game {
  var game = valley.festival(7), joys = List<Int>()
  for (tile, name) in [
    (Tile.tanuki, "D6"),
    (guest_of(game), "D5"),
    (:tanuki, "E6"),
    (:tanuki, "B5"),
    (:building(:lantern), "C7"),
  ] {
    _ = take_turn(edit game, tile, name)
    joys.push(game.joy())
  }

  expect joys == [9, 10, 10, 16, 19] and game.score() == 0 and game.hand == [bridge]
  game
}

test "a guest who's pleased at dusk gives one gift, and leaves at dawn without a ripple" {
  var game = pleased_before_dusk()
  _ = take_turn(edit game, bridge, "E1")
  expect game.nights == [19] and game.visits == [:pleased] and game.score() == 49

  expect game.play(:dawn) and game.joy() == 17
  kettlebridge = Piece.tanuki([:kettle, :bridge])
  expect [35, 43, 44].map(spot => game.village.land[spot].piece)
    == [none, kettlebridge, kettlebridge]
  expect take_turn(edit game, house, "D5") == (0, "D6 E6")
  expect game.joy() == 36 and game.score() == 49
}

test "a guest whose hybrid is lost in the day's last ripple gives nothing" {
  var game = pleased_before_dusk()
  _ = take_turn(edit game, bridge, "E7")
  expect game.nights == [36] and game.visits == [:disappointed]
  expect game.applause() == 5 and game.score() == 41
}

test "seating a guest is a turn, which can earn applause or make too great a muddle" {
  var game = valley.festival(7)
  guest = guest_of(game)
  _ = take_turn(edit game, :tanuki, "C7")
  _ = take_turn(edit game, guest, "D6")
  expect game.village.land[50].piece == Piece.tanuki([:kettle, :bridge, :lantern])
  expect game.joy() == 11 and not is_pleased(game.village.land)

  game = valley.festival(7)
  _ = take_turn(edit game, :tanuki, "D6")
  _ = take_turn(edit game, :tanuki, "E6")
  expect take_turn(edit game, guest, "D5") == (5, "")
  expect [43, 44].all(spot => game.village.land[spot].piece == Piece.tanuki([:kettle, :bridge]))
}

test "a guest is seated once, and only on its own day" {
  var game = valley.festival(1)
  (first, second) = (Tile.guest(game.guests[0]), Tile.guest(game.guests[1]))
  expect not game.allows(:place(second, 17))
  expect game.after(:place(first, 17))?.allows(:place(first, 18)) == false

  for (tile, name) in [
    (Tile.tanuki, "B5"),
    (:tanuki, "C6"),
    (:tanuki, "D4"),
    (house, "D5"),
    (:building(:kettle), "F6"),
  ] {
    _ = take_turn(edit game, tile, name)
  }

  expect game.visits == [:passed_by] and game.score() == 39 and not game.allows(:place(first, 17))
  expect game.play(:dawn) and not game.allows(:place(first, 17)) and game.allows(:place(second, 17))
}

test "a guest on the last meadow brings the night, and one with no day at all passes by" {
  var game = Game(read_map(" ."), :carts([[house], [bridge], [house]]), guests: guests.coming_to(1))
  expect game.play(:place(guest_of(game), 0)) and game.is_night
  expect game.play(:dawn) and game.is_night
  expect game.play(:dawn) and game.play(:place(house, 0))
  expect game.visits == [:disappointed, :passed_by, :passed_by]
}

test "the tales and free build have no guests" {
  for game in Tale.all.map(tale => tale.start()) + [valley.sandbox(7)] {
    expect game.guests.is_empty() and game.choices() == game.hand
  }
}
