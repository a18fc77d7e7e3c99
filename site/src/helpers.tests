import json
import test_tabs { BrowserTab, css, open_blank_tab, open_tab, wait }
import ./rules/fox { fox_moves }
import ./rules/game { Move }
import ./rules/grid
import ./rules/play { Play }
import ./rules/progress { Progress }
import ./rules/saves { three_games }
import ./words

// This is spelled apart from the page's own, since a page that changed it would lose every save.
const save_key = "teakettle-village"

pub fn saved_text(tab: BrowserTab) -> Text? { tab.stored(:local, save_key) }

// The old text of a damaged save.
pub fn set_aside(tab: BrowserTab) -> Text? { tab.stored(:local, "{save_key}.unread") }

// The page hears this as another tab's save, unless `is_heard` is false.
pub fn store_save(tab: BrowserTab, text: Str, is_heard: Bool = true) {
  tab.store(:local, save_key, text, is_heard: is_heard)
}

// Sound needs a real browser, which is much slower than the simulated one.
pub fn open_quietly() -> BrowserTab {
  tab = open_tab("/")
  tab.click("Sound")
  tab
}

pub fn open_touch_screen(width: Int, height: Int) -> BrowserTab {
  tab = open_blank_tab()
  tab.add_touch_screen()
  tab.resize(width, height)
  tab.visit("/")
  tab.tap("Sound")
  tab
}

// Opens the page on what an earlier visit left in the browser.
pub fn open_save(text: Str) -> BrowserTab {
  tab = open_quietly()
  store_save(tab, text, is_heard: false)
  tab.reload()
  tab
}

// The first valley has a shrine at C5 and houses at B7 and G6. Its stream runs down columns E and
// F.
pub fn open_festival() -> BrowserTab {
  tab = open_quietly()
  tab.click("Festival")
  tab
}

pub fn open_free_build() -> BrowserTab {
  tab = open_quietly()
  tab.click("Free build")
  tab
}

// Its first guest seeks the Kettlebridge.
pub fn open_valley_seven() -> BrowserTab { open_save(`{"current":{"setup":{"festival":7}}}`) }

// A festival that has ended in a tie with the fox, with its last guest seated.
pub fn open_as_the_fox_left(number: Int) -> BrowserTab {
  hers = Play { setup: :festival(number), moves: fox_moves(number) }
  open_save(json.encode(Progress { current: hers }))
}

// A plot is found by its name, such as "C4", whatever stands on it.
pub fn plot(name: Str) -> Text { css(".plot[aria-label^='{name}:']") }

// What the page says is on this plot.
pub fn piece_at(tab: BrowserTab, name: Str) -> Text {
  label = tab.attribute(plot(name), "aria-label") else panic("a plot has a label")
  label[4..]
}

// Places a tile, and waits for its ripple to end.
pub fn build(tab: BrowserTab, tile: Str, name: Str) {
  place(tab, tile, name)
  wait(10s)
}

// The panel's numbers, which at the festival are the joy, the applause, the gifts and the score.
pub fn figures(tab: BrowserTab) -> List<Text> { tab.texts(css(".figures dd")) }

pub fn place(tab: BrowserTab, tile: Str, name: Str) {
  tab.click(css(".tile[aria-label='{tile}']"))
  tab.click(plot(name))
}

// Makes these moves as a person would, and waits for each ripple to end.
pub fn act_out(tab: BrowserTab, moves: [Move]) {
  for move in moves {
    match move {
      :place(tile, spot) => place(tab, words.tile_name(tile), grid.name_of(spot))
      :dusk => tab.click("Call the night")
      :dawn => tab.click("Greet the morning")
    }

    wait(10s)
  }
}

// Valley 7's first guest is at D5, beside Kettlebridges at D6 and E6, and a footbridge is in hand.
pub fn open_with_pleased_guest() -> BrowserTab {
  tab = open_valley_seven()
  for (tile, name) in [
    ("Tanuki", "D6"), ("Guest", "D5"), ("Tanuki", "E6"), ("Tanuki", "B5"), ("Lantern", "C7"),
  ] {
    place(tab, tile, name)
  }

  wait(10s)
  tab
}

pub fn choose(tab: BrowserTab, typed: Str) {
  tab.click("Choose a valley")
  tab.type("Valley number", typed)
  tab.click("Open")
}

const valley_twelve = [
  [("Tanuki", "C3"), ("Tanuki", "C2"), ("Tanuki", "D7"), ("Kettle", "E6"), ("Footbridge", "D3")],
  [("Shrine", "B5"), ("Tanuki", "F5"), ("Tanuki", "G3"), ("Tanuki", "C4"), ("Shrine", "A4")],
  [("Tanuki", "B3"), ("Well", "B1"), ("Tanuki", "F3"), ("House", "F1"), ("Tanuki", "E4")],
  [("Tanuki", "E5"), ("Tanuki", "B4"), ("Tanuki", "A3"), ("House", "F4"), ("House", "B2")],
  [("Tanuki", "G5"), ("Tanuki", "F6"), ("Tanuki", "F2"), ("House", "C6")],
]

// Plays the festival in valley 12 but for its last tile. With the lantern at G6, it scores 341.
pub fn play_to_last_tile(tab: BrowserTab) {
  tab.click("Festival")
  choose(tab, "12")
  for day, tiles in valley_twelve {
    if day > 0 {
      wait(10s)
      expect tab.texts(css(".banner button")) == ["Greet the morning"]
      tab.click("Greet the morning")
    }

    for (tile, name) in tiles { place(tab, tile, name) }
  }
}

// Free build has a house, and the festival in valley 12 has just its lantern left to place.
pub fn before_last_tile() -> Progress {
  var saved = Progress {}
  saved.switch_to(:sandbox)
  expect saved.make(:place(:building(:house), 17))
  saved.start(:festival(12))
  saved.current.moves = json.decode<Progress>(three_games).shelf[1].moves
  saved.current.undo()
  saved
}

// Valley 12's last night is shown to have fallen, with the lantern at G6.
pub fn expect_finished_festival(tab: BrowserTab) {
  expect tab.is_visible("Night 5 of 5") and tab.is_visible("Valley 12 · your best is 341")
  expect figures(tab) == ["116", "75", "0", "341"]
  expect tab.texts(css(".banner button")) == ["Keep building", "Next valley"]
}
