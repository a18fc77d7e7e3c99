import ./guests { Visit }
import ./land { read_map }
import ./valley

// Every move that she makes in this valley's festival, including the dawns.
pub fn fox_moves(number: Int) -> List<Move> {
  var game = valley.festival(number), moves = List<Move>()
  while not game.is_over() {
    move = best_move(game) else Move.dawn
    expect game.play(move)
    moves.push(move)
  }

  moves
}

test "the fox picks the tile and the spot that bring the most joy" {
  // A well between the houses serves both, and a lantern serves nobody.
  game = Game(read_map(" . H . H ."), :carts([[Tile.building(:lantern), Tile.building(:well)]]))
  expect best_move(game) == Move.place(:building(:well), 2)
  expect play_out(game).score() == 6
}

test "the fox plays a whole festival" {
  game = play_out(valley.festival(1))
  expect game.nights.size == 5 and game.turns.size == 30
}

test "the fox finishes the festival in any valley" (number: Int) {
  set_time_limit(120s)
  game = play_out(valley.festival(number))
  expect game.is_over() and game.nights.size == 5
}

test "the fox's scores stay the ones that players are trying to beat" {
  games = [1, 2, 7, 12].map(number => play_out(valley.festival(number)))
  expect games.map(game => game.score()) == [460, 513, 525, 437]
  expect games[0].visits == [Visit.pleased] + List.filled(4, Visit.disappointed)
  expect not games[3].visits.has(:pleased)
}

test "without guests, the fox scores what she did before they came" {
  games = [1, 2, 7, 12].map(number => valley.festival(number))
  expect games.map(game => play_out(Game(game.village.land, game.supply)).score())
    == [392, 383, 477, 422]
}

test "the fox seats each guest just before her last tile" {
  for at, turn in play_out(valley.festival(1)).turns {
    expect (turn.tile is :guest(_)) == (at % 6 == 4)
  }
}

test "the fox lets a guest pass by if there's no meadow for it" {
  game = Game(read_map(" H ~"), :carts([[Tile.tanuki]]), guests: guests.coming_to(1))
  expect play_out(game).visits == [:passed_by]
}

test "the fox lets a guest pass by if night falls before she's down to one tile" {
  game = play_out(valley.festival(129))
  expect game.visits[4] == :passed_by and game.hand == [Tile.building(:bridge)]
  expect game.score() == 493
}
