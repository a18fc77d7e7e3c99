import test_tabs { BrowserTab, css, wait }
import ./helpers { open_save, open_valley_seven, open_with_pleased_guest, place }
import ./rules/saves { three_games }

with test_tabs

test "all five days' guests and carts can be seen on day 1, which collects no hybrid" {
  tab = open_valley_seven()
  tab.click("Guests and carts")
  expect tab.texts(css(".calendar b"))
    == ["Kettlebridge", "Wet Wick", "Dim Spirit", "Lighthouse", "Foglamp"]
  expect tab.texts(css(".calendar > :nth-child(2) li")).sorted() == ["House", "Shrine", "Tanuki ×3"]
  expect tab.texts(css(".calendar > :nth-child(5) li")).sorted() == ["Kettle", "Tanuki ×3", "Well"]
  for at, traveler in ["pilgrim", "peddler", "minstrel", "poet", "fisher"] {
    expect tab.count(css(".calendar > :nth-child({at + 1}) :is(.{traveler}, .hybrid)")) == 2
  }

  // The Wet Wick is drawn as a well and a lantern.
  expect tab.count(css(".calendar > :nth-child(2) .hybrid :is(ellipse.spring, .paper)")) == 2
  tab.click("Close")
  expect tab.is_visible("Album 0/15")
}

fn outcomes(tab: BrowserTab) -> List<Text> { tab.texts(css(".visits .outcome")) }

test "a day shows how its visit went, once its night has been seen to fall" {
  (name, outcome) = each(("E1", "Pleased"), ("E7", "Disappointed"))
  tab = open_with_pleased_guest()
  place(tab, "Footbridge", name)
  expect outcomes(tab) == ["Today"]
  wait(5s)
  expect outcomes(tab) == [outcome]
  tab.click("Greet the morning")
  expect outcomes(tab) == [outcome, "Today"]
  tab.click("Guests and carts")
  expect tab.texts(css(".calendar h3"))
    == ["Day 1 {outcome}", "Day 2 Today", "Day 3", "Day 4", "Day 5"]
}

test "a festival that was finished before there were guests has five who passed by" {
  tab = open_save(three_games)
  tab.click("Festival")
  expect outcomes(tab) == List.filled(5, "Passed by") and tab.count(css(".toast")) == 0
}
