// The fox is the player's rival. She's quick but greedy, and never thinks past her next tile.
import ./game { Game, Move }
import ./guests { gift, is_pleased }
import ./land { Tile }
import ./needs { total_joy }

// She seats the guest before her last tile. Returns none if nothing can be placed.
pub fn best_move(game: Game) -> Move? {
  if game.hand.size == 1
      and game.waiting is some(guest)
      and best_of(game, [Tile.guest(guest)]) is some(seating) {
    return seating
  }

  best_of(game, game.hand)
}

// The move that brings the most joy right now, counting a pleased guest's gift as joy.
fn best_of(game: Game, tiles: [Tile]) -> Move? {
  var best: Move? = none
  var most_joy = -1
  for at, tile in tiles {
    if tiles[..at].has(tile) { continue }
    for spot in game.village.spots_for(tile) {
      var village = copy game.village
      _ = village.place(tile, spot) catch _ { panic("the village offered this spot") }
      joy = total_joy(village.land) + if is_pleased(village.land) { gift } else { 0 }
      if joy > most_joy { (best, most_joy) = (Move.place(tile, spot), joy) }
    }
  }

  best
}

// The game once she has played it to the end. Its tiles have to come in carts.
pub fn play_out(take game: Game) -> Game {
  require game.supply is :carts(_)

  while not game.is_over() {
    move = if game.is_night { Move.dawn } else { best_move(game) else panic("a day has a move") }
    if not game.play(move) { panic("the fox keeps the rules") }
  }

  game
}
