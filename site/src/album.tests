import test_tabs { css, wait }
import ./helpers { build, figures, open_free_build, open_quietly, open_save, place, plot }

with test_tabs

test "a hybrid goes in the album the first time that it's made, and stays after Undo" {
  tab = open_quietly()
  tab.click("Album")
  expect tab.count(css(".album li")) == 15 and tab.count(css(".found")) == 0
  tab.click("Close")

  tab.click("Tale 2")
  for _ in 0..2 {
    tab.click(plot("C4"))
    tab.click("Undo")
  }

  expect tab.count(css(".toast", showing: "New in your album: the Kettlebridge!")) == 1
  expect tab.is_visible("Album 1/15")
  tab.click("Album")
  expect tab.texts(css(".found b")) == ["Kettlebridge"]
  expect tab.is_visible("You've made 1 of the 15 ways to be stuck halfway.")
}

test "two hybrids from one ripple are announced in one message" {
  tab = open_free_build()
  for (tile, name) in [("Shrine", "E4"), ("Tanuki", "C3"), ("Tanuki", "D3")] {
    build(tab, tile, name)
  }

  expect tab.is_visible("Album 0/15")
  place(tab, "Tanuki", "D4")
  expect tab.count(css(".toast")) == 1
    and tab.is_visible("New in your album: the Foglamp and the Kettlebridge!")
  wait(3s)
  expect tab.texts(css(".past li")) == [
    "The tanuki at D4 became a house.",
    "The lantern at C3 got stuck as half kettle and half lantern.",
    "The footbridge at D3 got stuck as half kettle and half footbridge.",
  ]
  expect tab.is_visible("Album 2/15") and figures(tab) == ["8", "3"]
}

test "a hybrid that a save lists twice counts once" {
  tab = open_save(`{"album":["house_well","house_well"]}`)
  expect tab.is_visible("Album 1/15")
  tab.click("Album")
  expect tab.texts(css(".found b")) == ["Damp Cottage"]
  tab.click("Close")

  tab.click("Tale 2")
  tab.click(plot("D3"))
  expect tab.count(css(".toast", showing: "New in your album: the Kettlebridge!")) == 1
  expect tab.is_visible("Album 2/15")
  tab.reload()
  expect tab.is_visible("Album 2/15")
}
