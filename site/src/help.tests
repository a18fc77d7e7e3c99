import test_tabs { css, role }
import ./helpers { open_festival, piece_at, plot }

with test_tabs

test "the shortcuts do what the help says" {
  tab = open_festival()
  for name in ["Kettle", "House", "Tanuki ×3", "Kettle"] {
    tab.press("t")
    expect tab.texts(css(".tile[aria-pressed=true]")) == [name]
  }

  tab.click(plot("B3"))
  expect piece_at(tab, "B3") == "Kettle"
  tab.press("ctrl+z")
  expect piece_at(tab, "B3") == "Meadow"

  tab.press("?")
  expect tab.has_text(
    css(".wants"),
    "It gives company to its neighbors, and wants a kettle, then a well, then a shrine.",
  )
  tab.press("escape")
  expect tab.count(role(:dialog)) == 0
}
