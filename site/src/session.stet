// What the player can do to the game.
import widgets/toasts
import ./music
import ./played
import ./rules/game { Move }
import ./rules/grid { Spot }
import ./rules/land { Tile }
import ./rules/play { Play, Setup }
import ./rules/progress { Mode }
import ./save
import ./shown
import ./words

// The tile in hand is the one that was last chosen, until those run out.
var chosen: Tile? = none

pub live tile = if @chosen is some(chosen) and played.game.choices().has(chosen) {
  @chosen
} else {
  played.game.hand.first()
}

pub fn choose(choice: Tile) { @chosen = choice }

pub fn place_at(spot: Spot) {
  held = @tile else return
  plot = played.game.village.land[spot]
  if plot.piece is not none or played.game.is_night { return }
  known = save.progress.album.size
  bests = save.progress.bests_in_order()
  if make(:place(held, spot)) {
    announce_finds(known)
    shown.show_ripple(played.game.turns.last()?.changes else [], bests)
  } else if not plot.accepts(held) {
    toasts.show(words.refusal(held, plot.ground), duration: 3s)
  }
}

fn announce_finds(known: Size) {
  found =
    save.progress.album[min(known, save.progress.album.size)..].map(hybrid => "the {hybrid.title}")
  if not found.is_empty() {
    toasts.show("New in your album: {words.listed(found)}!", kind: :success)
  }
}

fn make(move: Move) -> Bool {
  music.wake()
  save.change(it => it.make(move))
}

pub fn greet_dawn() { _ = make(:dawn) }

pub fn call_night() { _ = make(:dusk) }

pub fn undo() {
  shown.end_ripple()
  save.change(it => it.current.undo())
}

pub fn switch_to(next: Mode) {
  // That game may have been left at night, with a dance to play.
  music.wake()
  shown.end_ripple()
  @chosen = none
  save.change(it => it.switch_to(next))
  show_tale_from_top()
}

pub fn start(next: Setup) {
  shown.end_ripple()
  @chosen = none
  save.change(it => it.start(next))
  show_tale_from_top()
}

// On a phone the tales' numbers are under the map, and a tale's title and goal are above it.
fn show_tale_from_top() {
  if played.mode == :tales { Window.scroll("html", 0, 0) }
}

pub fn start_instead_of(seen: Play, next: Setup) {
  shown.end_ripple()
  @chosen = none
  save.change(it => it.start_instead_of(seen, next))
}

pub fn keep_building(seen: Play, replaced: Play?) {
  @chosen = none
  save.change(it => it.keep_building(seen, replaced))
}
