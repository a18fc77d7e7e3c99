import test_tabs { BrowserTab, css, wait }
import ./helpers { build, open_festival, open_free_build, open_valley_seven, piece_at, place, plot }

with test_tabs

test "the guest is seated like a tile, looks pleased once its hybrid appears, and can be taken back" {
  tab = open_valley_seven()
  place(tab, "Tanuki", "D6")
  wait(3s)
  expect piece_at(tab, "D6") == "Tanuki as a footbridge"
  place(tab, "Guest", "D5")
  expect tab.count(css("[data-spot=D5] .pilgrim.hopeful")) == 1
  wait(3s)
  expect tab.count(css("[data-spot=D5] .pilgrim.pleased")) == 1
  expect piece_at(tab, "D6") == "Tanuki as half kettle and half footbridge"
  expect tab.is_visible("Album 1/15") and tab.texts(css(".past h3")) == ["Guest at D5 +1 joy"]
  expect tab.texts(css(".tile")) == ["Tanuki ×2", "Footbridge", "Lantern"]
  expect tab.texts(css(".inspector p"))
    == ["The pilgrim hopes to see the Kettlebridge, half kettle and half footbridge. It's pleased."]

  tab.click("Undo")
  expect piece_at(tab, "D5") == "Meadow" and tab.count(css(".tile .pilgrim")) == 1
}

test "the guest is refused anywhere but on an empty meadow" {
  tab = open_valley_seven()
  place(tab, "Tanuki", "D6")
  place(tab, "Guest", each("E5", "A4"))
  expect tab.is_visible("A guest has to sit on a meadow.")
  place(tab, "Guest", "D6")
  expect tab.count(css(".board .traveler")) == 0 and tab.count(css(".tile .traveler")) == 1
}

fn held(tab: BrowserTab) -> List<Text> { tab.texts(css(".tile[aria-pressed=true]")) }

test "a guest only waits at the festival" {
  tab = open_festival()
  tab.click("Guest")
  tab.click(each("Tales", "Free build"))
  expect tab.count(css(".traveler")) == 0 and held(tab) == ["Tanuki"]
}

test "the tile that was chosen stays in hand until another game is opened" {
  tab = open_free_build()
  build(tab, "Well", "B3")
  expect held(tab) == ["Well"]
  tab.click("Undo")
  expect held(tab) == ["Well"]
  for button in ["Call the night", "Greet the morning"] { tab.click(button) }
  expect held(tab) == ["Well"]
  tab.click(plot("B3"))
  for button in ["Start over", "Stay"] { tab.click(button) }
  expect held(tab) == ["Well"]

  for button in ["Start over", "Leave it"] { tab.click(button) }
  expect held(tab) == ["Tanuki"]
  for button in ["Well", "Another valley"] { tab.click(button) }
  expect held(tab) == ["Tanuki"]
  for button in ["Well", "Festival", "Free build"] { tab.click(button) }
  expect held(tab) == ["Tanuki"]
}
