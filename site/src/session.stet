// The game that's being played, and what the player can do to it.
import widgets/toasts
import ./rules/game { Move }
import ./rules/grid { Spot }
import ./rules/land { Tile }
import ./rules/play { Play }
import ./words

pub var play = Play { setup: :festival(1) }
pub live game = @play.game()

// The tile in hand is the one that was last chosen, until those run out.
var chosen: Tile? = none

pub live tile = if @chosen is some(chosen) and @game.hand.has(chosen) {
  @chosen
} else {
  @game.hand.first()
}

pub fn choose(choice: Tile) { @chosen = choice }

fn make(move: Move) -> Bool { @play.make(move) is not none }

pub fn place_at(spot: Spot) {
  held = @tile else return
  plot = @game.village.land[spot]
  if plot.piece is not none or @game.is_night { return }
  if not make(:place(held, spot)) { toasts.show(words.refusal(held, plot.ground), duration: 3s) }
}

pub fn greet_dawn() { _ = make(:dawn) }

pub fn undo() { @play.undo() }
