// The fox is the player's rival. She's quick but greedy, and never thinks past her next tile.
import ./game { Game, Move }
import ./needs { total_joy }

// The move that brings the most joy right now, or none if no tile can be placed.
pub fn best_move(game: Game) -> Move? {
  var best: Move? = none
  var most_joy = -1
  for at, tile in game.hand {
    if game.hand[..at].has(tile) { continue }
    for spot in game.village.spots_for(tile) {
      var village = copy game.village
      _ = village.place(tile, spot) catch _ { panic("the village offered this spot") }
      joy = total_joy(village.land)
      if joy > most_joy { (best, most_joy) = (Move.place(tile, spot), joy) }
    }
  }

  best
}

// The game once she has played it to the end. Its tiles have to come in carts.
pub fn play_out(take game: Game) -> Game {
  require game.supply is :carts(_)

  while not game.is_over() {
    move = if game.is_night { Move.dawn } else { best_move(game) else panic("a day has a move") }
    if not game.play(move) { panic("the fox keeps the rules") }
  }

  game
}
