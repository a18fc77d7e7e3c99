import ./land { Tile, read_map }
import ./valley

test "the fox picks the tile and the spot that bring the most joy" {
  // A well between the houses serves both, and a lantern serves nobody.
  game = Game(read_map(" . H . H ."), :carts([[Tile.building(:lantern), Tile.building(:well)]]))
  expect best_move(game) == Move.place(:building(:well), 2)
  expect play_out(game).score() == 6
}

test "the fox plays a whole festival" {
  game = play_out(valley.festival(1))
  expect game.nights.size == 5 and game.turns.size == 25
}

test "the fox finishes the festival in any valley" (number: Int) {
  set_time_limit(120s)
  game = play_out(valley.festival(number))
  expect game.is_over() and game.nights.size == 5
}

test "the fox's scores stay the ones that players are trying to beat" {
  expect [1, 2, 7].map(number => play_out(valley.festival(number)).score()) == [392, 383, 477]
}
