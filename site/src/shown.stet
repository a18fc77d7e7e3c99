// The game as far as the player has been shown it. A turn is played all at once (played.stet), and
// then its ripple is shown here a change at a time, followed by any night that it brings.
import ./music
import ./played
import ./rules/game { gifts_from }
import ./rules/guests
import ./rules/ripple { Change }
import ./save

var changes_to_come: Size = 0
var bests_before_tile: List<(Int, Int)> = []

// A ripple goes on for a moment after its last change, when there are none to come.
pub live is_rippling = show_ripple.running
pub live has_changes_to_come = @changes_to_come > 0

pub live land = played.game.land_before_last(@changes_to_come)
pub live is_guest_pleased = guests.is_pleased(@land)

// These are the latest turn's.
pub live changes = match played.game.turns.last() {
  some(turn) => turn.changes[..max(0, turn.changes.size - @changes_to_come)]
  none => []
}

// The last ripple of a day plays out before the sun goes down.
live is_night_to_come = played.game.is_night and @is_rippling
pub live is_night = played.game.is_night and not @is_night_to_come
pub live is_over = played.game.is_over() and not @is_night_to_come

pub live nights =
  played.game.nights[..played.game.nights.size - if @is_night_to_come { 1 } else { 0 }]

pub live visits = played.game.visits[..min(@nights.size, played.game.visits.size)]
pub live applause = played.game.applause_before_last(@changes_to_come)
pub live gifts = gifts_from(@visits)
pub live score = @nights.sum() + @applause + @gifts

// A best score is saved with the last tile, but mustn't give the score away before night falls.
pub live bests = if played.game.is_over() and @is_night_to_come {
  @bests_before_tile
} else {
  save.progress.bests_in_order()
}

// Shows the turn that has just been played, given the best scores as they were before it.
pub action show_ripple(coming: List<Change>, bests_before: List<(Int, Int)>) {
  restart if running

  music.knock()
  @bests_before_tile = bests_before
  @changes_to_come = coming.size
  for i, change in coming {
    await sleep(450ms)
    @changes_to_come -= 1
    music.pluck(i, change.to.size > 1)
  }

  // The dance hides the disguises, so the last ones of the day get a longer look.
  await sleep(if played.game.is_night { 2s } else { 1s })
}

// Skips to the game as it has been played.
pub fn end_ripple() {
  show_ripple.stop()
  @changes_to_come = 0
}

task dance {
  run while @is_night

  await music.play_dance()
}
