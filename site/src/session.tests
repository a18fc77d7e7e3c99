import test_tabs { css, wait }
import ./helpers { open_festival, open_free_build, piece_at, place, plot, saved_text }

with test_tabs

test "a tile goes from the hand to the map, and Undo brings it back" {
  tab = open_festival()
  expect tab.texts(css(".tile")) == ["Tanuki ×3", "Kettle", "House", "Guest"]
    and tab.is_disabled("Undo")
  place(tab, "Kettle", "B3")
  expect piece_at(tab, "B3") == "Kettle"
  expect tab.texts(css(".tile")) == ["Tanuki ×3", "House", "Guest"]

  tab.click("Undo")
  expect piece_at(tab, "B3") == "Meadow" and tab.count(css(".tile")) == 4
}

test "a double click places one tile" {
  tab = open_festival()
  tab.double_click(plot("B3"))
  expect tab.texts(css(".tile .count")) == ["×2"]
}

test "a tile that doesn't suit the ground is refused with a reason" {
  tab = open_festival()
  place(tab, "House", "E3")
  expect tab.is_visible("Only a footbridge or a tanuki can go on the stream.")
  place(tab, "Tanuki", "C1")
  expect tab.is_visible("The woods are too thick to build in.")
  expect tab.is_disabled("Undo")
}

test "a footbridge is refused off the stream, and a plot that's taken is refused without a word" {
  tab = open_free_build()
  place(tab, "Footbridge", "B3")
  expect tab.is_visible("A footbridge has to go on the stream.")
  tab.click(plot("C1"))
  expect tab.is_visible("The woods are too thick to build in.") and tab.is_disabled("Undo")
  tab.click(plot("E3"))
  wait(10s)
  expect piece_at(tab, "E3") == "Footbridge"

  before = saved_text(tab)
  tab.click(plot("E3"))
  expect saved_text(tab) == before and tab.count(css(".toast")) == 0
}
