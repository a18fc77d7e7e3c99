import test_tabs { css, wait }
import ./helpers { open_festival, piece_at, place, plot }

with test_tabs

test "pointing at a plot foretells the ripple without making it" {
  tab = open_festival()
  place(tab, "Tanuki", "C3")
  place(tab, "Tanuki", "B3")
  wait(2s)
  tab.click("House")
  tab.hover(plot("A3"))
  expect tab.texts(css(".promise")) == ["+9 joy"] and tab.texts(css(".order")) == ["1", "2"]
  expect tab.count(css(".ghost-piece")) == 3 and tab.count(css(".ghost-piece .disguise")) == 2
  expect tab.texts(css(".foreseen li"))
    == ["The tanuki at B3 would become a kettle.", "The tanuki at C3 would become a well."]
  expect (piece_at(tab, "A3"), piece_at(tab, "B3")) == ("Meadow", "Tanuki")

  // A house can't go on the stream, so there's nothing to foretell.
  tab.hover(plot("E3"))
  expect tab.count(css(".promise, .ghost-piece, .foreseen")) == 0
}

test "a tile that would start a quarrel shows the joy that it costs" {
  tab = open_festival()
  place(tab, "Tanuki", "C4")
  wait(2s)

  // The shrine has company, and the tanuki has a blessing. A tie would leave 1 each for two.
  tab.click("House")
  tab.hover(plot("B3"))
  expect tab.texts(css(".promise")) == ["−4 joy"] and tab.count(css(".ghost-piece .hybrid")) == 1
}

test "nothing is foretold until the last ripple has been shown" {
  tab = open_festival()
  place(tab, "Tanuki", "C4")
  tab.hover(plot("B3"))
  expect tab.count(css(".promise")) == 0
  wait(500ms)
  expect tab.count(css(".promise")) == 1
}
