// The game as it has been played and saved, with each turn worked out to its end. While a ripple
// plays, this is ahead of the game that's shown, which is in shown.stet.
import ./rules/game { Turn }
import ./rules/grid
import ./rules/progress { mode_of }
import ./rules/ripple { Change }
import ./save

pub live play = save.progress.current
pub live setup = @play.setup
pub live mode = mode_of(@setup)
pub live game = @play.game()
pub live spots = grid.all_spots.filter(spot => @game.village.land[spot].ground != :sky)
pub live shelved_free_build = save.progress.shelved(:sandbox)

// What would have happened anyway only matters where there's applause.
pub fn is_marked(turn: Turn, change: Change) -> Bool {
  @mode == :festival and turn.anyway.has(change)
}
