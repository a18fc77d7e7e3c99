// The game that's being played, and what the player can do to it.
import widgets/toasts
import ./music
import ./rules/game { Move, Turn }
import ./rules/grid { Spot }
import ./rules/guests
import ./rules/land { Tile }
import ./rules/play { Play, Setup }
import ./rules/progress { Mode, mode_of }
import ./rules/ripple { Change }
import ./save
import ./words

pub live progress = save.progress
pub live play = @progress.current
pub live setup = @play.setup
pub live mode = mode_of(@setup)
pub live game = @play.game()
pub live shelved_free_build = @progress.shelved(:sandbox)

// A turn is worked out all at once, and then shown a change at a time.
var changes_to_come: Size = 0
pub live land = @game.land_before_last(@changes_to_come)
pub live applause = @game.applause_before_last(@changes_to_come)
pub live is_guest_pleased = guests.is_pleased(@land)
pub live spots = grid.all_spots.filter(spot => @game.village.land[spot].ground != :sky)
pub live is_settled = @changes_to_come == 0
pub live is_rippling = show_ripple.running

// The changes of the latest turn that have been shown so far.
pub live changes = match @game.turns.last() {
  some(turn) => turn.changes[..max(0, turn.changes.size - @changes_to_come)]
  none => []
}

// What would have happened anyway only matters where there's applause.
pub fn is_marked(turn: Turn, change: Change) -> Bool {
  @mode == :festival and turn.anyway.has(change)
}

// The last turn of a day plays out before the sun goes down.
pub live is_night = @game.is_night and not @is_rippling

// A game isn't over for the player until its last night is shown to have fallen.
pub live is_over = @game.is_over() and @is_night

// The nights that the player has seen, which leaves out one that's about to fall.
pub live nights =
  @game.nights[..@game.nights.size - if @game.is_night and not @is_night { 1 } else { 0 }]

// How the visits ended on those nights.
pub live visits = @game.visits[..min(@nights.size, @game.visits.size)]

// A best score is saved with the last tile, but mustn't give the score away before night falls.
var bests_before_tile: List<(Int, Int)> = []

pub live bests = if @game.is_over() and not @is_night {
  @bests_before_tile
} else {
  @progress.bests_in_order()
}

action show_ripple(coming: List<Change>) {
  restart if running

  music.knock()
  @changes_to_come = coming.size
  for i, change in coming {
    await sleep(450ms)
    @changes_to_come -= 1
    music.pluck(i, change.to.size > 1)
  }

  // The dance hides the disguises, so the last ones of the day get a longer look.
  await sleep(if @game.is_night { 2s } else { 1s })
}

task dance {
  run while @is_night

  await music.play_dance()
}

pub fn end_ripple() {
  show_ripple.stop()
  @changes_to_come = 0
}

// The tile in hand is the one that was last chosen, until those run out.
var chosen: Tile? = none

pub live tile = if @chosen is some(chosen) and @game.choices().has(chosen) {
  @chosen
} else {
  @game.hand.first()
}

pub fn choose(choice: Tile) { @chosen = choice }

pub fn place_at(spot: Spot) {
  held = @tile else return
  plot = @game.village.land[spot]
  if plot.piece is not none or @game.is_night { return }
  known = @progress.album.size
  @bests_before_tile = @progress.bests_in_order()
  if make(:place(held, spot)) {
    announce_finds(known)
    show_ripple(@game.turns.last()?.changes else [])
  } else if not plot.accepts(held) {
    toasts.show(words.refusal(held, plot.ground), duration: 3s)
  }
}

fn announce_finds(known: Size) {
  found = @progress.album[min(known, @progress.album.size)..].map(hybrid => "the {hybrid.title}")
  if not found.is_empty() {
    toasts.show("New in your album: {words.listed(found)}!", kind: :success)
  }
}

fn make(move: Move) -> Bool {
  music.wake()
  save.change(it => it.make(move))
}

pub fn greet_dawn() { _ = make(:dawn) }

pub fn call_night() { _ = make(:dusk) }

pub fn undo() {
  end_ripple()
  save.change(it => it.current.undo())
}

pub fn switch_to(next: Mode) {
  // That game may have been left at night, with a dance to play.
  music.wake()
  end_ripple()
  @chosen = none
  save.change(it => it.switch_to(next))
  show_tale_from_top()
}

pub fn start(next: Setup) {
  end_ripple()
  @chosen = none
  save.change(it => it.start(next))
  show_tale_from_top()
}

// On a phone the tales' numbers are under the map, and a tale's title and goal are above it.
fn show_tale_from_top() {
  if @mode == :tales { Window.scroll("html", 0, 0) }
}

pub fn start_instead_of(seen: Play, next: Setup) {
  end_ripple()
  @chosen = none
  save.change(it => it.start_instead_of(seen, next))
}

pub fn keep_building(seen: Play, replaced: Play?) {
  @chosen = none
  save.change(it => it.keep_building(seen, replaced))
}
