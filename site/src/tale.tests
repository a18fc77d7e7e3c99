import test_tabs { css, wait }
import ./helpers { act_out, build, open_quietly, piece_at, plot }
import ./rules/tales { winning_moves }

with test_tabs

test "the first tale runs as README.md shows it" {
  tab = open_quietly()
  expect tab.is_visible("Tea for Two") and tab.texts(css(".tile")) == ["Tanuki"]
  expect tab.texts(css(".goal > *")) == ["Bring the village 12 joy.", "Now 3"]
  for name in ["C4", "E4"] {
    expect piece_at(tab, name) == "House" and tab.count(css("[data-wish='{name} kettle']")) == 1
  }

  tab.hover(plot("D4"))
  expect tab.texts(css(".promise")) == ["+9 joy"]
  expect tab.texts(css(".foreseen li")) == ["The tanuki at D4 would become a kettle."]
  tab.click(plot("D4"))
  wait(1s)
  expect piece_at(tab, "D4") == "Tanuki as a kettle"
  wait(2s)
  expect tab.is_visible("Pon poko pon! You did it.")
  tab.click("Next tale")
  expect tab.is_visible("Half and Half")
}

test "a lost tale says how far short it fell, and can be tried again" {
  tab = open_quietly()
  expect tab.texts(css(".goal > *")) == ["Bring the village 12 joy.", "Now 3"]
  tab.click(plot("C3"))
  wait(3s)
  expect tab.is_visible("The village has 9 joy, and was hoping for 12.")
  tab.click("Try again")
  expect piece_at(tab, "C3") == "Meadow" and tab.count(css(".chapters .won")) == 0
}

test "a tale that's lost for want of a hybrid or a ripple says so, and isn't won" {
  (button, tile, name, shortfall) = each(
    ("Tale 2", "Tanuki", "E4", "No tanuki ended the day half kettle and half footbridge."),
    ("Tale 5", "Shrine", "C3", "Your longest ripple was 2, and they were hoping for 3."),
  )
  tab = open_quietly()
  tab.click(button)
  build(tab, tile, name)
  expect tab.texts(css(".banner :is(h2, p, button)")) == ["Not quite.", shortfall, "Try again"]
  expect tab.count(css(".chapters .won")) == 0
}

test "the tales can be played through in order, and lead to the festival" {
  set_time_limit(120s)
  tab = open_quietly()
  for tale in Tale.all {
    expect tab.is_visible("Tale {tale.number()} of 8")
    act_out(tab, winning_moves(tale))
    expect tab.count(css(".chapters .won")) == tale.number()
    tab.click(if tale == :feast { "On to the festival" } else { "Next tale" })
  }

  expect tab.is_visible("Day 1 of 5")
}

test "opening another tale in the middle of a ripple shows it untouched" {
  tab = open_quietly()
  tab.click("Tale 5")
  tab.click(plot("B4"))
  tab.click("Tale 3")
  expect piece_at(tab, "D4") == "Tanuki as half kettle and half footbridge"
  expect tab.count(css(".order, .ring")) == 0
}
