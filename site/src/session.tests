import test_tabs { css, open_tab, wait }
import ./helpers { open_quietly, open_festival, piece_at, place }
import ./rules/saves { three_games }

with test_tabs

test "a village and its Undo outlast a reload, even one in the middle of a ripple" {
  tab = open_festival()
  place(tab, "Tanuki", "C4")
  tab.reload()
  expect piece_at(tab, "C4") == "Tanuki as a house"
  tab.click("Undo")
  expect piece_at(tab, "C4") == "Meadow"
}

test "an earlier visit's save opens with each of its games as it was left" {
  tab = open_quietly()
  tab.store(:local, "teakettle-village", three_games)
  tab.reload()
  expect tab.is_visible("Valley 5") and tab.texts(css(".figures dd")) == ["133", "14"]
  expect piece_at(tab, "C2") == "Tanuki as part house, part well and part lantern"
  expect tab.is_visible("Album 13/15")
  tab.click("Festival")
  expect tab.is_visible("Valley 12 · your best is 366")
  expect tab.texts(css(".moons li")) == ["9", "23", "47", "71", "116"]
  expect tab.texts(css(".figures dd")) == ["116", "75", "341"]
  tab.click("Tales")
  expect tab.is_visible("Uproar") and tab.texts(css(".chapters .won")) == ["1", "7"]
}

test "two tabs build the same village" {
  first = open_festival()
  second = open_tab("/")
  place(first, "Tanuki", "C4")
  wait(100ms)
  place(second, "Kettle", "F1")
  wait(100ms)
  for tab in [first, second] {
    expect (piece_at(tab, "C4"), piece_at(tab, "F1")) == ("Tanuki as a house", "Kettle")
  }
}

test "two tabs that play at the same moment lose no tile, and can't share a plot" {
  first = open_festival()
  second = open_tab("/")
  place(first, "Tanuki", "C4")
  place(second, "Kettle", "C4")
  place(second, "Kettle", "F1")
  place(first, "Tanuki", "G4")
  wait(3s)
  for tab in [first, second] {
    expect ["C4", "F1", "G4"].map(name => piece_at(tab, name))
      == ["Tanuki as a house", "Kettle", "Tanuki"]
    expect tab.texts(css(".tile")) == ["Tanuki", "House"]
  }
}

test "Undo in another tab stops a ripple, and doesn't wind back the turn before it" {
  first = open_festival()
  second = open_tab("/")
  place(first, "Tanuki", "C4")
  wait(3s)
  place(first, "House", "B3")
  second.click("Undo")
  wait(100ms)
  expect (piece_at(first, "B3"), piece_at(first, "C4")) == ("Meadow", "Tanuki as a house")
  expect first.count(css(".ring")) == 0
}

test "the game goes on when it can't be saved" {
  tab = open_festival()
  tab.set_storage_full(true)
  place(tab, "Kettle", "F1")
  place(tab, "House", "B3")
  expect (piece_at(tab, "F1"), piece_at(tab, "B3")) == ("Kettle", "House")
}

test "a damaged save starts again from the first tale" {
  tab = open_festival()
  tab.store(:local, "teakettle-village", `{"current":{"setup":{"tale":"lost"}}}`)
  tab.reload()
  expect tab.is_visible("Tea for Two")
}

test "a save with the last possible valley number opens, and leads back to the first" {
  tab = open_quietly()
  for mode in ["festival", "sandbox"] {
    save = `{"current":{"setup":{"MODE":9223372036854775807}}}`.replace("MODE", mode)
    tab.store(:local, "teakettle-village", save)
    tab.reload()
    expect tab.is_visible("Valley 9223372036854775807")
    tab.click("Another valley")
    expect tab.is_visible("Valley 1")
  }
}

test "leaving a half-built village asks first" {
  tab = open_festival()
  place(tab, "Kettle", "B3")
  tab.click("Another valley")
  tab.click("Stay")
  expect piece_at(tab, "B3") == "Kettle"
  tab.click("Start over")
  tab.click("Leave it")
  expect piece_at(tab, "B3") == "Meadow" and tab.is_visible("Valley 1")
  tab.click("Another valley")
  expect tab.is_visible("Valley 2")
}

test "free building has every tile, and a night whenever it's called" {
  tab = open_quietly()
  tab.click("Free build")
  place(tab, "Tanuki", "B3")
  place(tab, "Tanuki", "C3")
  place(tab, "Shrine", "A3")
  wait(3s)
  expect tab.count(css(".tile")) == 7 and tab.texts(css(".figures dd")) == ["12", "2"]
  tab.click("Call the night")
  expect tab.count(css(".dancer")) == 2
  tab.click("Greet the morning")
  expect piece_at(tab, "C3") == "Tanuki as a kettle"

  // A shorter ripple leaves the record standing.
  place(tab, "Lantern", "B6")
  wait(3s)
  expect tab.texts(css(".figures dd"))[1] == "2"
}
