import test_tabs { BrowserTab, css, wait }
import ./helpers { open_festival, open_save, piece_at, place, plot }
import ./rules/saves { three_games }

with test_tabs

// The tanuki are out of the founders' reach, so they stay furry until a house joins them.
fn start_ripple(tab: BrowserTab) {
  place(tab, "Tanuki", "C3")
  place(tab, "Tanuki", "B3")
  place(tab, "House", "A3")
}

test "a ripple is shown one change at a time, nearest first" {
  tab = open_festival()
  start_ripple(tab)
  expect piece_at(tab, "B3") == "Tanuki"
  wait(500ms)
  expect (piece_at(tab, "B3"), piece_at(tab, "C3")) == ("Tanuki as a kettle", "Tanuki")
  wait(500ms)
  expect piece_at(tab, "C3") == "Tanuki as a well"
  expect tab.texts(css(".order")) == ["1", "2"]
  expect tab.texts(css(".chronicle small")) == ["+9 joy, +5 applause"]
  expect tab.texts(css(".chronicle li"))
    == ["The tanuki at B3 became a kettle.", "The tanuki at C3 became a well."]
}

test "all of a long ripple is foretold, shown and told, one change at a time" {
  tab = open_save(three_games)
  order = ["E3", "F3", "E4", "G4", "F5", "F2", "D3", "H4", "G5", "F6", "G6", "E1", "D2", "C4"]
  after = order.map(name => piece_at(tab, name))
  tab.click("Undo")
  before = order.map(name => piece_at(tab, name))
  for i in 0..order.size { expect before[i] != after[i] }

  tab.click("House")
  tab.hover(plot("F4"))
  expect tab.count(css(".foreseen li")) == 14 and tab.texts(css(".promise")) == ["+23 joy"]

  // Each look comes halfway between two changes.
  tab.click(plot("F4"))
  wait(225ms)
  for shown in 0..=order.size {
    expect order.map(name => piece_at(tab, name)) == after[..shown] + before[shown..]
    expect tab.count(css(".past li")) == shown
    wait(450ms)
  }

  for i, line in tab.texts(css(".past li")) { expect line.contains(" at {order[i]} ") }
}

test "Undo in the middle of a ripple stops it" {
  tab = open_festival()
  start_ripple(tab)
  wait(500ms)
  tab.click("Undo")
  expect piece_at(tab, "B3") == "Tanuki" and tab.count(css(".order")) == 0
  wait(2s)
  expect piece_at(tab, "C3") == "Tanuki" and tab.is_visible("No tanuki changed.")
}

test "a tile that's placed in the middle of a ripple finishes it at once" {
  tab = open_festival()
  start_ripple(tab)
  place(tab, "Kettle", "F1")
  expect (piece_at(tab, "B3"), piece_at(tab, "C3")) == ("Tanuki as a kettle", "Tanuki as a well")
}
