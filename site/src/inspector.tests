import test_tabs { BrowserTab, css, wait }
import ./helpers { build, open_festival, open_free_build, place, plot }

with test_tabs

fn shows_wish(tab: BrowserTab, wish: Str) -> Bool { tab.count(css("[data-wish='{wish}']")) == 1 }

test "a bubble shows each piece's first unmet need" {
  tab = open_festival()
  expect tab.count(css(".bubble")) == 3
  expect shows_wish(tab, "C5 house")
    and shows_wish(tab, "B7 kettle")
    and shows_wish(tab, "G6 kettle")
  place(tab, "Kettle", "B6")
  expect shows_wish(tab, "B7 well") and shows_wish(tab, "B6 well")
}

test "pointing at a building shows its joy, and its needs in order, or else what it gives" {
  tab = open_free_build()
  build(tab, "Well", "B3")
  build(tab, "House", "C3")
  tab.hover(plot("B3"))
  expect tab.texts(css(".inspector :is(h3 small, p)"))
    == ["B3, 0 joy", "It gives water, and needs nothing."]
  tab.hover(plot("C3"))
  expect tab.texts(css(".inspector h3 small")) == ["C3, 3 joy"]
  expect tab.texts(css(".needs li")) == ["Wants a kettle", "Has a well +3", "Wants a shrine"]
}

test "pointing at a hybrid shows who asked for what, and its neighbors are only half served" {
  tab = open_festival()
  place(tab, "Tanuki", "C6")
  wait(2s)
  tab.hover(plot("C6"))
  expect tab.texts(css(".inspector h3")) == ["Tanuki as half house and half kettle C6, 0 joy"]
  expect tab.is_visible("Votes: 1 for a house, 1 for a kettle.")
  expect tab.count(css(".bubble.vote")) == 2

  tab.hover(plot("B7"))
  expect tab.texts(css(".inspector h3 small")) == ["B7, 1 joy"]
  expect tab.texts(css(".needs .need-badly")) == ["Makes do with part of a kettle +1"]
  expect tab.texts(css(".needs .need-lacking")) == ["Wants a well", "Wants a shrine"]
}

test "a tanuki that heard a request too late says what it's waiting to become" {
  tab = open_festival()
  place(tab, "Tanuki", "C3")
  place(tab, "Tanuki", "C4")
  wait(3s)
  tab.hover(plot("C4"))
  expect tab.texts(css(".restless"))
    == ["It has had its go this turn, but it's itching to be half house and half well."]
  tab.hover(plot("C3"))
  expect tab.count(css(".restless")) == 0
}

test "a neighbor's bubble shows its vote while its tanuki is pointed at" {
  tab = open_festival()
  place(tab, "Tanuki", "C4")
  wait(2s)
  expect shows_wish(tab, "C5 house")
  tab.hover(plot("F1"))
  expect shows_wish(tab, "C5 lantern")
}
