import test_tabs { BrowserTab, css, wait }
import ./helpers {
  build, choose, expect_finished_festival, figures, open_as_the_fox_left, open_free_build,
  open_quietly, open_save, piece_at, place, play_to_last_tile,
}
import ./rules/grid
import ./rules/saves { carried_village }

with test_tabs

test "free building has every tile, and a night whenever it's called" {
  tab = open_free_build()
  place(tab, "Tanuki", "B3")
  place(tab, "Tanuki", "C3")
  place(tab, "Shrine", "A3")
  wait(3s)
  expect tab.count(css(".tile")) == 7 and figures(tab) == ["12", "2"]
  tab.click("Call the night")
  expect tab.count(css(".dancer")) == 2
  tab.click("Greet the morning")
  expect piece_at(tab, "C3") == "Tanuki as a kettle"

  // A shorter ripple leaves the record standing.
  place(tab, "Lantern", "B6")
  wait(3s)
  expect figures(tab)[1] == "2"
}

test "the night's banner counts no dancer, or one, and a night alone leaves nothing to undo" {
  tab = open_free_build()
  tab.click("Call the night")
  expect tab.is_visible("The village sleeps, with no tanuki to dance.") and tab.is_disabled("Undo")
  tab.click("Greet the morning")
  build(tab, "Tanuki", "B3")
  tab.click("Call the night")
  expect tab.is_visible("The disguise drops, and one tanuki drums on its belly.")
}

fn is_from_festival(tab: BrowserTab) -> Bool { tab.has_text(css(".story"), "festival") }

test "Undo and Start over go back to the village that was carried over, and no further" {
  tab = open_save(carried_village)
  expect figures(tab) == ["137", "2"] and tab.count(css(".toast")) == 0
  for button in each(["Undo", "Undo"], ["Start over", "Leave it"]) { tab.click(button) }
  tab.press("ctrl+z")
  expect figures(tab) == ["116", "0"] and piece_at(tab, "G6") == "Lantern"
  expect tab.is_disabled("Undo") and tab.is_disabled("Start over") and is_from_festival(tab)
}

test "a village that was carried over isn't left without asking, even with nothing built on it" {
  tab = open_save(carried_village)
  for button in ["Undo", "Undo", "Another valley", "Stay"] { tab.click(button) }
  expect figures(tab) == ["116", "0"]
  for button in ["Another valley", "Leave it"] { tab.click(button) }
  expect tab.is_visible("Valley 13") and figures(tab) == ["0", "0"] and not is_from_festival(tab)
}

test "choosing the open valley keeps a village that was carried over, and any other is empty" {
  tab = open_save(carried_village)
  choose(tab, "12")
  expect tab.count(css("dialog")) == 0 and figures(tab) == ["137", "2"]
  choose(tab, "5")
  tab.click("Leave it")
  expect tab.is_visible("Valley 5") and figures(tab) == ["0", "0"]
  choose(tab, "12")
  expect tab.is_visible("Valley 12") and figures(tab) == ["0", "0"] and not is_from_festival(tab)
}

// What the page says of each plot on the map, such as "C4: Meadow".
fn plots(tab: BrowserTab) -> List<Text> {
  grid.all_spots
    .map(spot => css("#plot-{spot}"))
    .filter(target => tab.count(target) > 0)
    .map(target => tab.attribute(target, "aria-label") else panic("a plot has a label"))
}

// Returns the plots as they were at dusk.
fn play_valley_twelve(tab: BrowserTab) -> List<Text> {
  play_to_last_tile(tab)
  place(tab, "Lantern", "G6")
  wait(2s)
  expect not tab.is_visible("Keep building") and tab.texts(css(".eyebrow")) == ["Valley 12"]
  at_dusk = plots(tab)
  wait(1s)
  at_dusk
}

fn expect_as_carried_over(tab: BrowserTab, at_dusk: [Text]) {
  expect tab.texts(css("[role=tab][aria-selected=true]")) == ["Free build"]
  expect tab.is_visible("Valley 12") and is_from_festival(tab) and tab.count(css(".night")) == 0
  expect plots(tab) == at_dusk and figures(tab) == ["116", "0"]
  expect tab.count(css(".past")) == 0 and tab.count(css(".tile")) == 7 and tab.is_disabled("Undo")
}

test "a festival's village is carried over and built on, and neither game touches the other" {
  set_time_limit(120s)
  tab = open_quietly()
  at_dusk = play_valley_twelve(tab)
  expect_finished_festival(tab)
  expect tab.is_visible("Album 11/15")

  tab.click("Keep building")
  expect_as_carried_over(tab, at_dusk)
  expect tab.count(css(".board .entrance")) == 13 + 15
  expect plots(tab).count(label => label.contains("Tanuki")) == 15
  expect ["C2", "E4", "E5"].map(name => piece_at(tab, name))
    == ["Tanuki as a shrine", "Tanuki as a lantern", "Tanuki as half house and half kettle"]
  tab.reload()
  expect_as_carried_over(tab, at_dusk)

  build(tab, "Lantern", "E2")
  expect tab.texts(css(".past li")) == [
    "The lantern at E4 became a kettle.",
    "The hybrid at E5 got stuck as half house and half well.",
  ]
  expect figures(tab) == ["128", "2"] and tab.is_visible("Album 12/15")
  tab.click("Album")
  expect tab.texts(css(".album .found b")).has("Damp Cottage")
  tab.click("Close")
  build(tab, "House", "D4")
  expect piece_at(tab, "C4") == "Tanuki as a shrine" and figures(tab)[0] == "137"
  built_on = plots(tab)
  tab.click("Call the night")
  expect tab.count(css(".board .dancer")) == 15
  tab.click("Greet the morning")
  tab.reload()
  expect plots(tab) == built_on and figures(tab)[0] == "137"

  tab.click("Festival")
  expect_finished_festival(tab)
  expect (piece_at(tab, "E2"), piece_at(tab, "D4")) == ("Meadow", "Meadow")
  tab.click("Undo")
  expect piece_at(tab, "G6") == "Meadow" and figures(tab)[0] == "108"
  tab.click("Free build")
  expect plots(tab) == built_on and figures(tab)[0] == "137"

  tab.click("Festival")
  build(tab, "Lantern", "G6")
  tab.click("Next valley")
  expect tab.is_visible("Valley 13") and tab.is_visible("Day 1 of 5")
  tab.reload()
  tab.click("Free build")
  expect tab.is_visible("Valley 12") and plots(tab) == built_on and figures(tab)[0] == "137"

  for button in ["Undo", "Undo"] { tab.click(button) }
  expect_as_carried_over(tab, at_dusk)
  expect tab.is_visible("Album 12/15")
  build(tab, "Kettle", "H4")
  expect tab.count(css(".past li")) == 5 and figures(tab) == ["100", "5"]
  for button in ["Start over", "Leave it"] { tab.click(button) }
  expect_as_carried_over(tab, at_dusk)

  build(tab, "Lantern", "E2")
  for button in ["Another valley", "Leave it"] { tab.click(button) }
  expect tab.is_visible("Valley 13") and figures(tab)[0] == "0" and not is_from_festival(tab)
  expect tab.count(css(".board .entrance")) == 0
  tab.click("Call the night")
  expect tab.texts(css(".banner button")) == ["Greet the morning"]
  tab.click("Tales")
  build(tab, "Tanuki", "D4")
  expect tab.texts(css(".banner button")) == ["Next tale"]
}

test "the last night's guest stays at the festival, and its plot is free to build on" {
  tab = open_as_the_fox_left(1)
  seat = plots(tab).first_where(label => label.contains("Guest")) else panic("she seats them all")
  tab.click("Keep building")
  expect piece_at(tab, seat[..2]) == "Meadow" and tab.count(css(".traveler")) == 0
  build(tab, "Well", seat[..2])
  expect piece_at(tab, seat[..2]) == "Well"
  tab.click("Festival")
  expect plots(tab).has(seat)
}
