import test_tabs { BrowserTab, css }
import ./helpers { open_festival, open_free_build, open_touch_screen, piece_at, plot }

with test_tabs

test "the arrow keys walk the map without leaving it, and Enter places a tile" {
  tab = open_festival()
  tab.focus(plot("D4"))
  for (key, reached) in [
    ("up", "D3"), ("up", "D2"), ("up", "D1"), ("up", "D1"), ("left", "C1"), ("left", "B1"),
    ("left", "B1"), ("down", "B2"), ("right", "C2"),
  ] {
    tab.press(key)
    expect tab.is_focused(plot(reached))
  }

  tab.press("enter")
  expect piece_at(tab, "C2") == "Tanuki"
  expect tab.count(css(".plot[tabindex='0']")) == 1
}

test "a finger's first tap points, and a second on the same plot places" {
  tab = open_touch_screen(1280, 800)
  tab.tap("Festival")
  tab.tap(plot("B3"))
  tab.tap(plot("C3"))
  expect tab.is_disabled("Undo") and tab.count(css(".cursor")) == 1
  tab.tap(plot("C3"))
  expect (piece_at(tab, "B3"), piece_at(tab, "C3")) == ("Meadow", "Tanuki")
}

test "a plot that a finger pointed at is forgotten when the map changes" {
  tab = open_touch_screen(1280, 800)
  tab.tap(plot("D4"))
  expect tab.count(css(".cursor")) == 1

  // Not every phone moves the focus to a button that's tapped.
  tab.fire_event("Tale 2", "click")
  expect tab.is_visible("Half and Half") and tab.count(css(".cursor")) == 0
}

test "Enter doesn't place a tile on one plot while the page foretells it on another" {
  tab = open_festival()
  tab.focus(plot("B3"))
  tab.hover(plot("D3"))
  expect tab.texts(css(".foreseen h3")) == ["Tanuki at D3? +0 joy"]
  tab.press("enter")
  expect piece_at(tab, "B3") == "Meadow"
}

// Each way that the plot that's pointed at, or the one that has the keyboard, can move.
type Gesture = mouse_on | mouse_off | tab_key | arrow_key | finger

fn make_gesture(tab: BrowserTab, gesture: Gesture) {
  match gesture {
    :mouse_on => tab.hover(plot("C4"))
    :mouse_off => tab.hover("Album")
    :tab_key => tab.focus(plot("B3"))
    :arrow_key => tab.press("down")
    :finger => tab.tap(plot("B5"))
  }
}

// Such as "Tanuki at B3", for the turn that's foretold or the one that was played.
fn told(tab: BrowserTab, note: Str) -> Text? {
  heading = try tab.texts(css("{note} h3")).first()
  heading.first_bytes("Tanuki at B3".size)
}

test "however mouse, keys and finger are mixed, a key places only the tile that's foretold" {
  set_time_limit(120s)
  key = each("enter", "space")
  tab = open_free_build()
  for first in Gesture.all {
    for second in Gesture.all {
      // Two taps on one plot would place the tile themselves.
      if first == :finger and second == :finger { continue }
      tab.focus(plot("C2"))
      make_gesture(tab, first)
      make_gesture(tab, second)

      // It may take one press to point, but never more.
      for _ in 0..2 {
        foretold = told(tab, ".foreseen")
        tab.press(key)
        if told(tab, ".past") is some(played) {
          expect played == foretold
          break
        }
      }

      expect tab.is_enabled("Undo")
      tab.click("Undo")
    }
  }
}
