import test_tabs { css, open_blank_tab }
import ./helpers { open_festival, piece_at, plot }

with test_tabs

test "the arrow keys walk the map without leaving it, and Enter places a tile" {
  tab = open_festival()
  tab.focus(plot("D4"))
  for (key, reached) in [
    ("up", "D3"), ("up", "D2"), ("up", "D1"), ("up", "D1"), ("left", "C1"), ("left", "B1"),
    ("left", "B1"), ("down", "B2"), ("right", "C2"),
  ] {
    tab.press(key)
    expect tab.is_focused(plot(reached))
  }

  tab.press("enter")
  expect piece_at(tab, "C2") == "Tanuki"
  expect tab.count(css(".plot[tabindex='0']")) == 1
}

test "a finger's first tap points, and a second on the same plot places" {
  tab = open_blank_tab()
  tab.add_touch_screen()
  tab.visit("/")
  tab.tap("Festival")
  tab.tap(plot("B3"))
  tab.tap(plot("C3"))
  expect tab.is_disabled("Undo") and tab.count(css(".cursor")) == 1
  tab.tap(plot("C3"))
  expect (piece_at(tab, "B3"), piece_at(tab, "C3")) == ("Meadow", "Tanuki")
}

test "a plot that a finger pointed at is forgotten when the map changes" {
  tab = open_blank_tab()
  tab.add_touch_screen()
  tab.visit("/")
  tab.tap(plot("D4"))
  expect tab.count(css(".cursor")) == 1

  // Not every phone moves the focus to a button that's tapped.
  tab.fire_event("Tale 2", "click")
  expect tab.is_visible("Half and Half") and tab.count(css(".cursor")) == 0
}

test "Enter doesn't place a tile on one plot while the page foretells it on another" {
  tab = open_festival()
  tab.focus(plot("B3"))
  tab.hover(plot("D3"))
  expect tab.texts(css(".foreseen h3")) == ["Tanuki at D3? +0 joy"]
  tab.press("enter")
  expect piece_at(tab, "B3") == "Meadow"
}
