// Which plot the player is pointing at, by mouse, finger or keyboard.
import ./rules/grid { Spot, across, middle, row_of }
import ./session

pub var spot: Spot? = none

// The one plot that the Tab key stops at.
var last_focused = middle
pub live tab_stop = if session.land[@last_focused].ground == :sky { middle } else { @last_focused }

var is_touching = false

// A finger never leaves a plot, so without this its first tap on another map could place a tile.
task forget_spot {
  restart on session.setup

  @spot = none
}

pub fn hover(event: PointerEvent, at: Spot) {
  if not event.touch { @spot = at }
}

pub fn leave(event: PointerEvent) {
  if not event.touch { @spot = none }
}

pub fn press(event: PointerEvent) { @is_touching = event.touch }

// A finger can't hover, and the mouse may be pointing away from the keyboard's plot. So a tap or a
// key points at its plot if need be, and the next one places what's foretold there.
fn point_or_place(at: Spot) {
  if @spot == at { session.place_at(at) } else { @spot = at }
}

pub fn click(at: Spot) {
  if @is_touching { point_or_place(at) } else { session.place_at(at) }
}

pub fn focus(at: Spot) {
  @last_focused = at
  if not @is_touching { @spot = at }
}

pub fn blur(at: Spot) {
  if @spot == at { @spot = none }
}

pub fn key_down(event: KeyEvent, at: Spot) {
  @is_touching = false
  match event.key {
    "ArrowLeft" => step(at, 0, -2)
    "ArrowRight" => step(at, 0, 2)
    "ArrowUp" => step(at, -1, 0)
    "ArrowDown" => step(at, 1, 0)
    "Enter" | " " => point_or_place(at)
    else => return
  }

  event.prevent_default()
}

// Rows are staggered, so a step up or down keeps to its column if the map allows.
fn step(from: Spot, down: Int, sideways: Int) {
  row = session.spots.filter(to => row_of(to) == row_of(from) + down)
  next = row.min_by(
    to => ((across(to) - across(from) - sideways).abs(), (to - from) % grid.columns != 0)
  ) else return
  Window.focus("plot-{next}")
}
