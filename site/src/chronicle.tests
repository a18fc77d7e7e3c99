import test_tabs { BrowserTab, css, wait }
import ./helpers { figures, open_festival, open_free_build, place, plot }

with test_tabs

// The plots whose changes this note marks.
fn marked(tab: BrowserTab, note: Str) -> Text {
  tab.texts(css("{note} li:has(.anyway)")).map(line => plot_in(line)).join(" ")
}

fn plot_in(line: Str) -> Text {
  line.cut_text(" at ").1?.first_bytes(2) else panic("no plot")
}

// Checks a turn's applause and marks as they're foretold, as they're told, and as it's paid.
fn take_turn(tab: BrowserTab, tile: Str, name: Str, earns: Int, marks: Str = "") {
  before = figures(tab)[1].to_int() else panic("applause is a number")
  ending = if earns == 0 { " joy" } else { " joy, +{earns} applause" }
  tab.click(tile)
  tab.hover(plot(name))
  expect tab.texts(css(".foreseen h3"))[0].ends_with(ending) and marked(tab, ".foreseen") == marks
  expect tab.count(css(".order.pale")) == tab.count(css(".foreseen .anyway"))

  tab.click(plot(name))
  wait(5s)
  expect tab.texts(css(".past h3"))[0].ends_with(ending) and marked(tab, ".past") == marks
  expect figures(tab)[1] == "{before + earns}"
}

test "changes that would have happened anyway are marked, and are neither promised nor paid for" {
  tab = open_festival()
  take_turn(tab, "Tanuki", "B5", earns: 0)
  take_turn(tab, "Tanuki", "C6", earns: 5)
  take_turn(tab, "Tanuki", "D4", earns: 10)
  take_turn(tab, "House", "D5", earns: 0, marks: "B5 C6")
  expect tab.texts(css(".past li")).map(line => plot_in(line)) == ["D4", "B5", "C6"]
  expect tab.texts(css(".past li"))[1].ends_with(". Would have happened anyway.")
  take_turn(tab, "Kettle", "F6", earns: 0, marks: "D4 B5")
  expect figures(tab) == ["24", "15", "0", "39"]

  tab.click("Greet the morning")
  take_turn(tab, "Tanuki", "E6", earns: 0, marks: "D4 C6 B5")
  take_turn(tab, "Footbridge", "E5", earns: 0, marks: "D4 C6")
  take_turn(tab, "Tanuki", "E4", earns: 5, marks: "B5 C6")
  take_turn(tab, "Tanuki", "F4", earns: 5, marks: "D4 B5 C6")
  tab.hover(plot("G2"))
  expect tab.count(css(".foreseen li")) == 5
  expect tab.texts(css(".foreseen .anyway")) == List.filled(5, "Would happen anyway.")
  take_turn(tab, "House", "G2", earns: 0, marks: "E4 D4 E6 B5 C6")
  expect figures(tab) == ["44", "25", "0", "93"]
}

test "free build has no applause, so it marks nothing" {
  tab = open_free_build()

  // This is the festival's knot, with the founders that it needs.
  for (tile, name) in [
    ("Shrine", "C5"), ("House", "B7"), ("Tanuki", "B5"), ("Tanuki", "C6"), ("Tanuki", "D4"),
  ] {
    place(tab, tile, name)
  }

  wait(5s)
  tab.click("Well")
  tab.hover(plot("G2"))
  expect tab.count(css(".foreseen li")) > 0 and tab.count(css(".anyway, .pale")) == 0
  tab.click(plot("G2"))
  wait(5s)
  expect tab.count(css(".past li")) > 0 and tab.count(css(".anyway")) == 0
}
