// What the player can do to the game.
import widgets/toasts
import ./album
import ./hand
import ./music
import ./played
import ./rules/game { Move }
import ./rules/grid { Spot }
import ./rules/play { Play, Setup }
import ./rules/progress { Mode }
import ./save
import ./shown
import ./words

pub fn place_at(spot: Spot) {
  held = hand.tile else return
  plot = played.game.village.land[spot]
  if plot.piece is not none or played.game.is_night { return }
  known = save.progress.album.size
  bests = save.progress.bests_in_order()
  if make(:place(held, spot)) {
    album.announce_finds(known)
    shown.show_ripple(played.game.turns.last()?.changes else [], bests)
  } else if not plot.accepts(held) {
    toasts.show(words.refusal(held, plot.ground), duration: 3s)
  }
}

fn make(move: Move) -> Bool {
  music.wake()
  save.change(it => it.make(move))
}

pub fn greet_dawn() { _ = make(:dawn) }

pub fn call_night() { _ = make(:dusk) }

pub fn undo() {
  shown.end_ripple()
  save.change(it => it.current.undo())
}

// However a game is left, its ripple stops and the tile that was chosen is put down.
fn leave_game() {
  shown.end_ripple()
  hand.forget_choice()
}

pub fn switch_to(next: Mode) {
  // A new game begins by day, but this one may have been left at night, with a dance to play.
  music.wake()
  leave_game()
  save.change(it => it.switch_to(next))
}

pub fn start(next: Setup) {
  leave_game()
  save.change(it => it.start(next))
}

pub fn start_instead_of(seen: Play, next: Setup) {
  leave_game()
  save.change(it => it.start_instead_of(seen, next))
}

pub fn keep_building(seen: Play, replaced: Play?) {
  leave_game()
  save.change(it => it.keep_building(seen, replaced))
}
