import test_tabs { BrowserTab, css, open_tab, wait }
import ./helpers {
  figures, open_festival, open_save, piece_at, place, saved_text, set_aside, store_save,
}
import ./rules/saves { three_games }

with test_tabs

test "a village and its Undo outlast a reload, even one in the middle of a ripple" {
  tab = open_festival()
  place(tab, "Tanuki", "C4")
  tab.reload()
  expect piece_at(tab, "C4") == "Tanuki as a house"
  tab.click("Undo")
  expect piece_at(tab, "C4") == "Meadow"
}

test "an earlier visit's save opens with each of its games as it was left" {
  tab = open_save(three_games)
  expect tab.is_visible("Valley 5") and figures(tab) == ["133", "14"]
  expect piece_at(tab, "C2") == "Tanuki as part house, part well and part lantern"
  expect tab.is_visible("Album 13/15")
  tab.click("Festival")
  expect tab.is_visible("Valley 12 · your best is 366")
  expect tab.texts(css(".moons li")) == ["9", "23", "47", "71", "116"]
  expect figures(tab) == ["116", "75", "0", "341"]
  tab.click("Tales")
  expect tab.is_visible("Uproar") and tab.texts(css(".chapters .won")) == ["1", "7"]
}

test "two tabs build the same village" {
  first = open_festival()
  second = open_tab("/")
  place(first, "Tanuki", "C4")
  wait(100ms)
  place(second, "Kettle", "F1")
  wait(100ms)
  for tab in [first, second] {
    expect (piece_at(tab, "C4"), piece_at(tab, "F1")) == ("Tanuki as a house", "Kettle")
  }
}

test "two tabs that play at the same moment lose no tile, and can't share a plot" {
  first = open_festival()
  second = open_tab("/")
  place(first, "Tanuki", "C4")
  place(second, "Kettle", "C4")
  place(second, "Kettle", "F1")
  place(first, "Tanuki", "G4")
  wait(3s)
  for tab in [first, second] {
    expect ["C4", "F1", "G4"].map(name => piece_at(tab, name))
      == ["Tanuki as a house", "Kettle", "Tanuki"]
    expect tab.texts(css(".tile")) == ["Tanuki", "House", "Guest"]
  }
}

test "a guest isn't seated again if another tab has seated it, and this one hasn't heard yet" {
  tab = open_festival()
  place(tab, "Guest", "B3")
  seated = saved_text(tab) else panic("it was saved")
  tab.click("Undo")
  store_save(tab, seated, is_heard: false)
  place(tab, "Guest", "C3")
  expect (piece_at(tab, "B3"), piece_at(tab, "C3")) == ("Guest", "Meadow")
  expect tab.count(css(".toast")) == 0
}

test "Undo in another tab stops a ripple, and doesn't wind back the turn before it" {
  first = open_festival()
  second = open_tab("/")
  place(first, "Tanuki", "C4")
  wait(3s)
  place(first, "House", "B3")
  second.click("Undo")
  wait(100ms)
  expect (piece_at(first, "B3"), piece_at(first, "C4")) == ("Meadow", "Tanuki as a house")
  expect first.count(css(".ring")) == 0
}

test "the game goes on when it can't be saved" {
  tab = open_festival()
  tab.set_storage_full(true)
  place(tab, "Kettle", "F1")
  place(tab, "House", "B3")
  expect (piece_at(tab, "F1"), piece_at(tab, "B3")) == ("Kettle", "House")
}

test "a damaged save starts again from the first tale" {
  tab = open_save(`{"current":{"setup":{"tale":"lost"}}}`)
  expect tab.is_visible("Tea for Two")
}

const some_lost = "Some of your save couldn't be read, but the rest has been kept."
const all_lost = "Your save couldn't be read."

const partly_sound = `{"current":{"setup":{"festival":3},"moves":[{"place":["tanuki",26]},{"place":["tanuki",99]},{"place":["tanuki",27]}]},"tales_won":["tea","nonsense","halves"],"best_scores":[[1,400]]}`

fn warnings(tab: BrowserTab) -> List<Text> {
  tab.texts(css(".toast[data-kind=warning]")).map(text => text.replace(" ×", ""))
}

test "what can be read of a damaged save is kept, and the player is told until it's saved again" {
  tab = open_save(partly_sound)
  expect tab.is_visible("Valley 3") and warnings(tab) == [some_lost]
  expect piece_at(tab, "C4").starts_with("Tanuki") and not piece_at(tab, "D4").starts_with("Tanuki")

  place(tab, "Tanuki", "D3")
  tab.reload()
  expect warnings(tab).is_empty() and set_aside(tab) == partly_sound
  expect ["C4", "D3", "D4"].map(name => piece_at(tab, name).starts_with("Tanuki"))
    == [true, true, false]
  tab.click("Choose a valley")
  expect tab.texts(css(".bests li")) == ["Valley 1 best 400"]
  tab.click("Close")
  tab.click("Tales")
  expect tab.texts(css(".chapters .won")) == ["1", "2"]
}

test "a save with nothing to keep opens the first tale, says so, and is put aside" {
  tab = open_save(`{"current":`)
  expect tab.is_visible("Tea for Two") and warnings(tab) == [all_lost]
  tab.click("Festival")
  expect set_aside(tab) == `{"current":`
}

test "if the open game can't be read, Tales is shown and the other games are still there" {
  tab = open_save(three_games.replace(`"sandbox":5`, `"sandbox":"five"`))
  expect tab.is_visible("Uproar") and tab.is_visible("Album 13/15") and warnings(tab) == [some_lost]
  tab.click("Festival")
  expect figures(tab) == ["116", "75", "0", "341"]
}

test "wins that are lost to a garbled name or a null aren't lost without a word" {
  wins = `"tales_won":["tea","uproar"]`
  text = three_games.replace(wins, each(`"tales_wom":["tea","uproar"]`, `"tales_won":null`))
  tab = open_save(text)
  expect tab.is_visible("Album 13/15") and warnings(tab) == [some_lost] and set_aside(tab) == text
}

fn expect_feast_begun(tab: BrowserTab) {
  expect tab.is_visible("Bunbuku's Feast")
  expect ["C3", "C5"].all(name => piece_at(tab, name).starts_with("Tanuki"))
}

test "if the open game's name is garbled, the shelved tale opens, and a later one is kept" {
  tab = open_save(
    `{"currenx":{"setup":{"sandbox":1},"moves":[]},"shelf":[{"setup":{"tale":"uproar"},"moves":[]}],"tales_won":["tea"],"best_scores":[[12,341]],"album":["house_well"]}`
  )
  expect warnings(tab) == [some_lost] and tab.is_visible("Uproar")
  expect tab.texts(css(".chapters .won")) == ["1"] and tab.is_visible("Album 1/15")
  tab.click("Tale 8")
  for name in ["C3", "C5"] { place(tab, "Tanuki", name) }
  for _ in 0..2 {
    for mode in ["Festival", "Tales"] { tab.click(mode) }
    expect_feast_begun(tab)
    tab.reload()
    expect_feast_begun(tab)
  }

  for button in ["Festival", "Choose a valley"] { tab.click(button) }
  expect tab.texts(css(".bests li")) == ["Valley 12 best 341"]
}

test "a save with extra games, a bad win and a repeated hybrid warns once, and keeps the rest" {
  text = `{"current":{"setup":{"festival":3},"moves":[{"place":["tanuki",26]}]},"shelf":[{"setup":{"sandbox":2},"moves":[]},{"setup":{"festival":9},"moves":[]},{"setup":{"sandbox":4},"moves":[]}],"tales_won":["tea","nonsense"],"album":["house_well","house_kettle","house_well"]}`
  tab = open_save(text)
  expect warnings(tab) == [some_lost] and set_aside(tab) == text
  expect tab.is_visible("Valley 3") and tab.is_visible("Day 1 of 5")
  expect piece_at(tab, "C4") == "Tanuki as a house" and tab.is_visible("Album 2/15")
  tab.click("Free build")
  expect tab.is_visible("Valley 4")
  tab.click("Tales")
  expect tab.is_visible("Tale 1 of 8") and tab.texts(css(".chapters .won")) == ["1"]
  tab.click("Festival")
  expect warnings(tab) == [some_lost]
  tab.reload()
  expect tab.is_visible("Valley 3") and warnings(tab).is_empty()
}

test "a sound save, or none, brings no message" {
  tab = open_tab("/")
  expect tab.count(css(".toast")) == 0
  before_albums =
    `{"current":{"setup":{"tale":"tea"},"moves":[]},"shelf":[],"tales_won":[],"best_scores":[]}`
  for text in [three_games, before_albums] {
    store_save(tab, text)
    tab.reload()
    tab.click("Festival")
    expect tab.count(css(".toast")) == 0 and set_aside(tab) is none
  }
}

test "a save that's damaged while two tabs are open is kept in both, and neither loses a tile" {
  first = open_festival()
  second = open_tab("/")
  store_save(first, partly_sound)
  wait(1s)
  place(first, "Tanuki", "D3")
  place(second, "Tanuki", "D4")
  wait(3s)
  for tab in [first, second] {
    expect tab.is_visible("Valley 3")
    expect warnings(tab) == [some_lost] and set_aside(tab) == partly_sound
    expect ["C4", "D3", "D4"].all(name => piece_at(tab, name).starts_with("Tanuki"))
  }
}

test "a damaged save is played on when storage is full, and isn't lost" {
  tab = open_save(partly_sound)
  tab.set_storage_full(true)
  place(tab, "Tanuki", "D3")
  place(tab, "Tanuki", "D4")
  expect ["C4", "D3", "D4"].all(name => piece_at(tab, name).starts_with("Tanuki"))
  expect saved_text(tab) == partly_sound
}
