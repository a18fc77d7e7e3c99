import test_tabs { BrowserTab, css }
import ./helpers { open_save, piece_at }
import ./rules/saves { carried_village }

with test_tabs

fn figures(tab: BrowserTab) -> List<Text> { tab.texts(css(".figures dd")) }

fn is_from_festival(tab: BrowserTab) -> Bool { tab.has_text(css(".story"), "festival") }

test "Undo and Start over go back to the village that was carried over, and no further" {
  tab = open_save(carried_village)
  expect figures(tab) == ["137", "2"] and tab.count(css(".toast")) == 0
  for button in each(["Undo", "Undo"], ["Start over", "Leave it"]) { tab.click(button) }
  tab.press("ctrl+z")
  expect figures(tab) == ["116", "0"] and piece_at(tab, "G6") == "Lantern"
  expect tab.is_disabled("Undo") and tab.is_disabled("Start over") and is_from_festival(tab)
}

test "a village that was carried over isn't left without asking, even with nothing built on it" {
  tab = open_save(carried_village)
  for button in ["Undo", "Undo", "Another valley", "Stay"] { tab.click(button) }
  expect figures(tab) == ["116", "0"]
  for button in ["Another valley", "Leave it"] { tab.click(button) }
  expect tab.is_visible("Valley 13") and figures(tab) == ["0", "0"] and not is_from_festival(tab)
}

fn choose(tab: BrowserTab, number: Int) {
  tab.click("Choose a valley")
  tab.type("Valley number", "{number}")
  tab.click("Open")
}

test "choosing the open valley keeps a village that was carried over, and any other is empty" {
  tab = open_save(carried_village)
  choose(tab, 12)
  expect tab.count(css("dialog")) == 0 and figures(tab) == ["137", "2"]
  choose(tab, 5)
  tab.click("Leave it")
  expect tab.is_visible("Valley 5") and figures(tab) == ["0", "0"]
  choose(tab, 12)
  expect tab.is_visible("Valley 12") and figures(tab) == ["0", "0"] and not is_from_festival(tab)
}
