import test_tabs { css, role }
import ./helpers { choose, open_festival, open_save, piece_at, place, saved_text, store_save }
import ./rules/saves { three_games }

with test_tabs

const refusal = "A valley's number is a whole number from 1 to 999999."

test "a valley is opened by its number, and an earlier one from the list of best scores" {
  tab = open_save(three_games)
  tab.click("Festival")
  choose(tab, "7")
  expect tab.is_visible("Valley 7") and tab.is_visible("Day 1 of 5")
  expect tab.count(role(:dialog)) == 0 and tab.texts(css(".fox-score")) == ["525"]

  place(tab, "Tanuki", "D4")
  before = saved_text(tab)
  choose(tab, "7")
  expect saved_text(tab) == before and tab.count(css("dialog")) == 0
  for typed in ["0", "1000000", "2.5", "tea", ""] {
    choose(tab, typed)
    expect tab.texts(css("dialog [role=alert]")) == [refusal] and saved_text(tab) == before
    tab.click("Close")
  }

  tab.click("Choose a valley")
  tab.click("Valley 12 best 366")
  expect tab.is_visible("Leave this village?")
  tab.click("Stay")
  expect saved_text(tab) == before and piece_at(tab, "D4").starts_with("Tanuki")

  tab.click("Choose a valley")
  tab.click("Valley 12 best 366")
  tab.click("Leave it")
  expect tab.is_visible("Valley 12 · your best is 366") and tab.is_visible("Day 1 of 5")
  expect tab.is_disabled("Undo") and tab.is_visible("Album 13/15")
}

test "choosing the valley that's open leaves even a finished festival as it is" {
  tab = open_save(three_games)
  tab.click("Festival")
  before = saved_text(tab)
  tab.click("Choose a valley")
  tab.click("Valley 12 best 366")
  expect saved_text(tab) == before and tab.is_visible("Night 5 of 5")
}

test "best scores are listed in order of number, even one from past the last to choose" {
  tab = open_save(`{"best_scores":[[12,366],[1000000,5],[100,900],[2,401]]}`)
  tab.click("Festival")
  tab.click("Choose a valley")
  expect tab.texts(css(".bests li"))
    == ["Valley 2 best 401", "Valley 12 best 366", "Valley 100 best 900", "Valley 1000000 best 5"]
  tab.click("Valley 1000000 best 5")
  expect tab.is_visible("Valley 1000000 · your best is 5")
}

test "with no best scores the list says so, and Enter opens what's typed after a refusal" {
  tab = open_festival()
  choose(tab, "tea")
  expect tab.is_visible("Finish a festival, and its valley will be listed here.")
  tab.type("Valley number", "999999")
  expect not tab.is_visible(refusal)
  tab.press_in("Valley number", "enter")
  expect tab.is_visible("Valley 999999")
}

test "free build takes a number too, asks about its village, and lists no scores" {
  tab = open_save(three_games)
  tab.click("Choose a valley")
  expect tab.count(css(".bests")) == 0
  tab.click("Close")
  choose(tab, "12")
  tab.click("Leave it")
  expect tab.is_visible("Valley 12") and tab.texts(css(".story h2")) == ["Free build"]
  choose(tab, "3")
  expect tab.is_visible("Valley 3")
  tab.click("Festival")
  expect tab.is_visible("Night 5 of 5")
}

test "a double click on a best score doesn't place a tile on the map behind it" {
  tab = open_save(`{"current":{"setup":{"festival":1}},"best_scores":[[2,401]]}`)
  tab.click("Choose a valley")
  expect tab.bounding_box("Valley 2 best 401").overlaps(tab.bounding_box(css(".board")))
  tab.double_click("Valley 2 best 401")
  expect tab.is_visible("Valley 2 · your best is 401") and tab.is_disabled("Undo")
}

test "a choice can't give up a village from another tab that this one hasn't heard of yet" {
  tab = open_festival()
  built = `{"current":{"setup":{"festival":1},"moves":[{"place":["tanuki",26]}]}}`
  tab.click("Choose a valley")
  tab.type("Valley number", "7")
  store_save(tab, built, is_heard: false)
  tab.click("Open")
  expect tab.is_visible("Valley 1") and piece_at(tab, "C4") == "Tanuki as a house"
}
