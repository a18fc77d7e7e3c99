import random
import ./forms { most_requested }
import ./grid
import ./land { Tile }
import ./valley

test "every tie between two forms has one entry" {
  for first in Form.all {
    for second in Form.all {
      expect (hybrid_of(most_requested([first, second])) is none) == (first == second)
    }
  }

  expect Hybrid.all.size == 15
}

test "the album can be filled, since every hybrid turns up in random villages" {
  set_time_limit(120s)
  var rng = random.new(1), made = Set<Hybrid>()
  for number in 0..300 {
    if made.size == Hybrid.all.size { break }
    var game = valley.sandbox(number)
    for _ in 0..80 {
      tile = if rng.chance(0.4) { Tile.tanuki } else { game.hand[rng.below(game.hand.size)] }
      _ = game.play(:place(tile, rng.below(grid.spot_count)))
    }

    for change in game.turns.flat_map(turn => turn.changes) {
      if hybrid_of(change.to) is some(hybrid) { made.add(hybrid) }
    }
  }

  expect made.size == 15
}
