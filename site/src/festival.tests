import json
import test_tabs { BrowserTab, css, wait }
import ./helpers {
  act_out, before_last_tile, figures, open_festival, open_save, open_with_pleased_guest, piece_at,
  place,
}
import ./rules/fox { fox_moves }
import ./rules/progress { Progress }

with test_tabs

// This leaves a kettle and a well by a house for 9 joy, after a ripple of two, and a hybrid that
// brings 1 each to the shrine and the house by it. The real kettle is far from everyone.
fn build_first_day(tab: BrowserTab) {
  place(tab, "Tanuki", "C3")
  place(tab, "Tanuki", "B3")
  place(tab, "House", "A3")
  place(tab, "Kettle", "F1")
  place(tab, "Tanuki", "C6")
}

test "at night the disguises drop for a dance, and at dawn they're back" {
  tab = open_festival()
  build_first_day(tab)
  expect tab.count(css(".dancer")) == 0 and figures(tab)[3] == "5"
  wait(3s)
  expect tab.is_visible("Night 1 of 5") and tab.is_visible("Pon poko pon! +11")
  expect tab.is_visible("The disguises drop, and 3 tanuki drum on their bellies.")
  expect tab.count(css(".board .dancer")) == 3
    and tab.count(css(".board .disguise, .board .hybrid")) == 0
  expect (piece_at(tab, "B3"), piece_at(tab, "F1")) == ("Dancing tanuki", "Kettle")
  expect figures(tab) == ["11", "5", "0", "16"]
  expect tab.texts(css(".moons .risen")) == ["11"]

  tab.click("Greet the morning")
  expect tab.is_visible("Day 2 of 5") and tab.count(css(".dancer")) == 0
  expect tab.count(css(".board .disguise")) == 2
    and tab.count(css("[data-spot=C6] .hybrid .tail")) == 1
  expect tab.texts(css(".tile")) == ["Tanuki ×3", "Footbridge", "House", "Guest"]
}

test "applause and score rise as a ripple's changes are shown" {
  tab = open_festival()
  place(tab, "Tanuki", "B5")
  place(tab, "Tanuki", "C6")
  place(tab, "Tanuki", "D4")

  // Each look comes halfway between two changes.
  wait(225ms)
  for applause in ["5", "5", "10", "15", "15"] {
    expect figures(tab)[1..] == [applause, "0", applause]
    wait(450ms)
  }

  // Two of this ripple's three changes would have happened anyway, so nothing moves.
  place(tab, "House", "D5")
  wait(225ms)
  for _ in 0..5 {
    expect figures(tab)[1..] == ["15", "0", "15"]
    wait(450ms)
  }
}

test "Undo at night takes back the night's joy with the last tile" {
  tab = open_festival()
  build_first_day(tab)
  wait(3s)
  tab.click("Undo")
  expect tab.is_visible("Day 1 of 5") and figures(tab) == ["9", "5", "0", "5"]
}

test "a gift is shown only as night falls, and its guest dances, and is gone at dawn" {
  tab = open_with_pleased_guest()
  expect figures(tab) == ["19", "0", "0", "0"]
  place(tab, "Footbridge", "E1")
  wait(1900ms)
  expect tab.is_visible("Day 1 of 5") and figures(tab) == ["19", "0", "0", "0"]
  wait(3s)
  for _ in 0..2 {
    expect tab.is_visible("Night 1 of 5") and figures(tab) == ["19", "0", "30", "49"]
    expect tab.is_visible("The pilgrim is pleased to see the Kettlebridge, and gives 30.")
    expect tab.count(css(".board .traveler")) == 1
      and tab.count(css("[data-spot=D5] .dancer .pilgrim.pleased")) == 1
    tab.reload()
  }

  expect tab.count(css(".toast")) == 0
  tab.click("Greet the morning")
  expect piece_at(tab, "D5") == "Meadow" and figures(tab) == ["17", "0", "30", "49"]
  for name in ["D6", "E6"] {
    expect piece_at(tab, name) == "Tanuki as half kettle and half footbridge"
  }

  place(tab, "House", "D5")
  wait(3s)
  expect (piece_at(tab, "D6"), piece_at(tab, "E6"))
    == ("Tanuki as a footbridge", "Tanuki as a kettle")
  expect tab.count(css(".past .anyway")) == 2 and figures(tab) == ["36", "0", "30", "49"]

  tab.click("Undo")
  tab.click("Undo")
  expect tab.is_visible("Day 1 of 5") and piece_at(tab, "D5") == "Guest"
  expect tab.texts(css(".tile")) == ["Footbridge"] and figures(tab) == ["19", "0", "0", "0"]
}

test "a disappointed guest sits out the dance, and gives nothing" {
  tab = open_with_pleased_guest()
  place(tab, "Footbridge", "E7")
  wait(5s)
  expect figures(tab) == ["36", "5", "0", "41"]
  expect tab.texts(css(".past li"))
    == ["The hybrid at E6 became a kettle.", "The hybrid at D6 became a well."]
  expect tab.is_visible("The pilgrim is disappointed, with no Kettlebridge next door.")
  expect tab.count(css("[data-spot=D5] .pilgrim.disappointed")) == 1
    and tab.count(css("[data-spot=D5] .dancer")) == 0
}

test "a guest who's still waiting at dusk passes by, and the next day has only its own" {
  tab = open_festival()
  build_first_day(tab)
  wait(3s)
  expect tab.is_visible("The pilgrim wasn't seated, and passed by.")
  tab.click("Greet the morning")
  expect tab.count(css(".tile .traveler")) == 1 and tab.count(css(".tile .peddler")) == 1
}

test "copying the fox's moves ends in a tie with her, and then there's another valley" {
  set_time_limit(120s)
  tab = open_festival()
  act_out(tab, fox_moves(1))
  total = fox.play_out(valley.festival(1)).score()
  expect tab.is_visible("You scored {total}, and the fox scored {total}.")
  expect tab.is_visible("The fisher is disappointed, with no Damp Cottage next door.")
  expect tab.is_visible("Valley 1 · your best is 460")
  tab.click("Next valley")
  expect tab.is_visible("Valley 2") and figures(tab)[3] == "0" and tab.is_disabled("Undo")
  next_total = fox.play_out(valley.festival(2)).score()
  expect next_total != total and tab.texts(css(".fox-score")) == ["{next_total}"]
}

// Valley 12's last ripple has just begun, and the festival will end with 341.
fn start_last_ripple(bests: [(Int, Int)]) -> BrowserTab {
  saved = Progress { ..before_last_tile(), best_scores: Map.of(bests, best => best) }
  tab = open_save(json.encode(saved))
  place(tab, "Lantern", "G6")
  tab
}

test "a best score changes only as the last night is shown to fall" {
  (bests, before, after) = each<(List<(Int, Int)>, Text, Text)>(
    ([], "Valley 12", "Valley 12 · your best is 341"),
    ([(12, 300)], "Valley 12 · your best is 300", "Valley 12 · your best is 341"),
    ([(12, 366)], "Valley 12 · your best is 366", "Valley 12 · your best is 366"),
  )
  tab = start_last_ripple(bests)

  // There are two changes, and then two seconds to look at them.
  for _ in 0..7 {
    expect tab.is_visible("Day 5 of 5") and tab.texts(css(".eyebrow")) == [before]
    wait(450ms)
  }

  expect tab.is_visible("Night 5 of 5") and tab.texts(css(".eyebrow")) == [after]
}

test "the list of best scores doesn't give the score away either" {
  tab = start_last_ripple([(12, 300), (3, 400)])
  tab.click("Choose a valley")
  expect tab.texts(css(".bests li")) == ["Valley 3 best 400", "Valley 12 best 300"]
  wait(3s)
  expect tab.texts(css(".bests li")) == ["Valley 3 best 400", "Valley 12 best 341"]
}

test "a best score isn't lost if the last ripple is cut short" {
  tab = start_last_ripple([])
  if each(true, false) { tab.reload() } else { tab.click("Undo") }
  expect tab.is_visible("Valley 12 · your best is 341")
}
