import test_tabs { css, role }
import ./helpers { open_festival, piece_at, plot }

with test_tabs

test "the help gives every form's needs, in order" {
  tab = open_festival()
  tab.click("How to play")
  bank = "By the stream, it wants a footbridge first."
  for line in [
    "company to its neighbors, and wants a kettle, then a well, then a shrine. {bank}",
    "tea to its neighbors, and wants a well, then a house, then a lantern. {bank}",
    "water to its neighbors, and needs nothing.",
    "a crossing to its neighbors, and wants a lantern.",
    "light to its neighbors, and needs nothing.",
    "a blessing to its neighbors, and wants a house, then a lantern. {bank}",
  ] {
    expect tab.texts(css(".wants li")).count(text => text.ends_with("It gives {line}")) == 1
  }
}

test "the shortcuts do what the help says" {
  tab = open_festival()
  for name in ["Kettle", "House", "Guest", "Tanuki ×3", "Kettle"] {
    tab.press("t")
    expect tab.texts(css(".tile[aria-pressed=true]")) == [name]
  }

  tab.click(plot("B3"))
  expect piece_at(tab, "B3") == "Kettle"
  tab.press("ctrl+z")
  expect piece_at(tab, "B3") == "Meadow"

  tab.press("?")
  expect tab.has_text(
    css(".wants"),
    "It gives company to its neighbors, and wants a kettle, then a well, then a shrine.",
  )
  tab.press("escape")
  expect tab.count(role(:dialog)) == 0
}

test "the help gives the rule for applause" {
  tab = open_festival()
  tab.click("How to play")
  expect tab.has_text(
    css(".rules"),
    "each of the tile's own changes after the first earns 5 applause",
  )
  expect tab.has_text(
    css(".rules"),
    "with the plot left empty, the change would have happened anyway",
  )
}

test "the help gives the rules for guests" {
  tab = open_festival()
  tab.click("How to play")
  for rule in [
    "Seat it like a tile, on an empty meadow",
    "it passes by at no cost",
    "If it's pleased at dusk, after the last ripple, it adds 30",
    "At dawn it leaves",
  ] {
    expect tab.has_text(css(".rules"), rule)
  }
}

test "the help tells of building on after the festival" {
  tab = open_festival()
  tab.click("How to play")
  expect tab.has_text(css(".rules"), "“Keep building” carries your village to Free build")
}
