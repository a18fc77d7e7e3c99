// Which plot the player is pointing at, by mouse, finger, pen or keyboard.
import ./played
import ./rules/grid { Spot, across, middle, row_of }
import ./session
import ./shown

pub var spot: Spot? = none

// The one plot that the Tab key stops at.
var last_focused = middle
pub live tab_stop = if shown.land[@last_focused].ground == :sky { middle } else { @last_focused }

// Not every pen can hover, so they all tap as a finger does.
type Device = mouse_or_keys | finger | pen

var device = Device.mouse_or_keys

fn device_of(event: PointerEvent) -> Device {
  if event.pen { :pen } else if event.touch { :finger } else { :mouse_or_keys }
}

// Chromium makes up a mouse that enters and leaves plots along with a pen, but never moves in one.
fn is_real_mouse(event: PointerEvent) -> Bool {
  device_of(event) == :mouse_or_keys and @device != :pen
}

// A finger never leaves a plot, so without this its first tap on another map could place a tile.
task forget_spot {
  restart on played.setup

  @spot = none
}

pub fn hover(event: PointerEvent, at: Spot) {
  if is_real_mouse(event) { @spot = at }

  // A pen's first tap only points, whatever was pointing before it.
  if event.pen and @device != :pen { (@device, @spot) = (:pen, none) }
}

pub fn move(event: PointerEvent, at: Spot) {
  if @device == :pen and device_of(event) == :mouse_or_keys {
    (@device, @spot) = (:mouse_or_keys, at)
  }
}

pub fn leave(event: PointerEvent) {
  if is_real_mouse(event) { @spot = none }
}

pub fn press(event: PointerEvent) { @device = device_of(event) }

// A finger can't hover, and the mouse may be pointing away from the keyboard's plot. So a tap or a
// key points at its plot if need be, and the next one places what's foretold there.
fn point_or_place(at: Spot) {
  if @spot == at { session.place_at(at) } else { @spot = at }
}

pub fn click(at: Spot) {
  if @device == :mouse_or_keys { session.place_at(at) } else { point_or_place(at) }
}

pub fn focus(at: Spot) {
  @last_focused = at
  if @device == :mouse_or_keys { @spot = at }
}

pub fn blur(at: Spot) {
  if @spot == at { @spot = none }
}

pub fn key_down(event: KeyEvent, at: Spot) {
  @device = :mouse_or_keys
  match event.key {
    "ArrowLeft" => step(at, 0, -2)
    "ArrowRight" => step(at, 0, 2)
    "ArrowUp" => step(at, -1, 0)
    "ArrowDown" => step(at, 1, 0)
    "Enter" | " " => point_or_place(at)
    else => return
  }

  event.prevent_default()
}

// Rows are staggered, so a step up or down keeps to its column if the map allows.
fn step(from: Spot, down: Int, sideways: Int) {
  row = played.spots.filter(to => row_of(to) == row_of(from) + down)
  next = row.min_by(
    to => ((across(to) - across(from) - sideways).abs(), (to - from) % grid.columns != 0)
  ) else return
  Window.focus("plot-{next}")
}
