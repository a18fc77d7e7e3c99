import json
import test_tabs { BrowserTab, css, wait }
import ./helpers {
  figures, open_festival, open_free_build, open_quietly, open_save, open_valley_seven,
  open_with_pleased_guest, piece_at, place, play_to_last_tile, plot,
}
import ./rules/grid
import ./rules/land { Tile }
import ./rules/progress { Progress }
import ./rules/saves { carried_village }
import ./rules/needs

with test_tabs

test "pointing at a plot foretells the ripple without making it" {
  tab = open_festival()
  place(tab, "Tanuki", "C3")
  place(tab, "Tanuki", "B3")
  wait(2s)
  tab.click("House")
  tab.hover(plot("A3"))
  expect tab.texts(css(".promise")) == ["+9 joy"] and tab.texts(css(".order")) == ["1", "2"]
  expect tab.count(css(".ghost-piece")) == 3 and tab.count(css(".ghost-piece .disguise")) == 2
  expect tab.texts(css(".foreseen li"))
    == ["The tanuki at B3 would become a kettle.", "The tanuki at C3 would become a well."]
  expect (piece_at(tab, "A3"), piece_at(tab, "B3")) == ("Meadow", "Tanuki")

  // A house can't go on the stream, so there's nothing to foretell.
  tab.hover(plot("E3"))
  expect tab.count(css(".promise, .ghost-piece, .foreseen")) == 0
}

test "a tile that would start a quarrel shows the joy that it costs" {
  tab = open_festival()
  place(tab, "Tanuki", "C4")
  wait(2s)

  // The shrine has company, and the tanuki has a blessing. A tie would leave 1 each for two.
  tab.click("House")
  tab.hover(plot("B3"))
  expect tab.texts(css(".promise")) == ["−4 joy"] and tab.count(css(".ghost-piece .hybrid")) == 1
}

test "a tanuki that would become a hybrid shows no bubble, for a vote or a wish" {
  (tile, name) = each(("Tanuki", "C3"), ("House", "B3"))
  tab = open_festival()
  place(tab, "Tanuki", "C4")
  wait(2s)
  tab.click(css(".tile[aria-label='{tile}']"))
  expect tab.count(css("[data-wish^=C4]")) == 1
  tab.hover(plot(name))
  expect tab.count(css("[data-spot=C4] .ghost-piece .hybrid")) == 1
  expect tab.count(css("[data-wish^=C4]")) == 0 and tab.count(css("[data-wish^=C5]")) == 1
}

// Such as "G3 lantern", for each of the bubbles that the selector matches.
fn bubbles(tab: BrowserTab, selector: Str) -> List<Text> {
  grid.all_spots
    .map(spot => css("[data-wish^={grid.name_of(spot)}]:has({selector})"))
    .filter(target => tab.count(target) > 0)
    .map(target => tab.attribute(target, "data-wish") else panic("a bubble names its wish"))
}

fn wishes(tab: BrowserTab) -> List<Text> { bubbles(tab, ".bubble:not(.vote)") }

test "a kettle that would become a well no longer wishes for a lantern, but still shows its vote" {
  tab = open_quietly()
  play_to_last_tile(tab)
  place(tab, "Lantern", "G6")
  wait(5s)
  for button in ["Keep building", "Kettle"] { tab.click(button) }
  before = wishes(tab)
  tab.hover(plot("H4"))
  expect tab.texts(css(".promise")) == ["−16 joy"]
  expect tab.texts(css(".foreseen li")).has("The kettle at G3 would become a well.")
  expect tab.count(css("[data-spot=G3] .ghost-piece .disguise")) == 1
  expect wishes(tab).map(wish => wish[..2])
    == ["E1", "F1", "C2", "F2", "A3", "F4", "C6", "E6", "D7"]
  expect wishes(tab).all(wish => before.has(wish)) and bubbles(tab, ".vote").is_empty()

  tab.hover("Album")
  expect piece_at(tab, "G3") == "Tanuki as a kettle" and wishes(tab).has("G3 lantern")
  tab.click("Tanuki")
  tab.hover(plot("H4"))
  expect bubbles(tab, ".vote").has("G3 lantern")
}

test "in every forecast, a wish shows only on a piece that stays as it is, and no vote is lost" {
  set_time_limit(120s)
  game = json.decode<Progress>(carried_village).current.game()
  land = game.village.land
  tile = each(game.hand)
  tab = open_save(carried_village)
  tab.click(words.tile_name(tile))
  for pointed in game.village.spots_for(tile) {
    after = game.after(:place(tile, pointed)) else panic("the tile suits the plot")
    var wished = List<Text>(), voted = List<Text>()
    for spot in grid.all_spots {
      piece = after.village.land[spot].piece
      if tile == Tile.tanuki and grid.distance(pointed, spot) == 1 {
        if piece is not some(:tanuki([_, _, ..]))
            and needs.request(land, spot, pointed) is some(form) {
          voted.push("{grid.name_of(spot)} {form.noun}")
        }
      } else if piece == land[spot].piece and needs.wish_at(land, spot) is some(form) {
        wished.push("{grid.name_of(spot)} {form.noun}")
      }
    }

    tab.hover(plot(grid.name_of(pointed)))
    expect (wishes(tab), bubbles(tab, ".vote")) == (wished, voted)
  }
}

test "nothing is foretold until the last ripple has been shown" {
  tab = open_festival()
  place(tab, "Tanuki", "C4")
  tab.hover(plot("B3"))
  expect tab.count(css(".promise")) == 0
  wait(500ms)
  expect tab.count(css(".promise")) == 1
}

test "the joy label covers no bubble, however many are around it" {
  tab = open_free_build()
  for name in ["B3", "C3", "B4", "D4", "B5", "C5"] { place(tab, "House", name) }
  for (width, height) in [(1280, 800), (375, 667), (844, 390)] {
    tab.resize(width, height)
    for (tile, votes) in [("Tanuki", 6), ("Lantern", 0)] {
      tab.click(tile)
      tab.hover(plot("C4"))
      wait(2s)
      expect tab.count(css(".bubble")) == 6 and tab.count(css(".vote")) == votes
      label = tab.bounding_box(css(".promise"))
      expect not tab.bounding_boxes(css(".bubble")).any(bubble => bubble.overlaps(label))
    }
  }
}

fn units(tab: BrowserTab, part: Str, name: Str) -> F64 {
  tab.attribute(css(part), name)?.to_float() else panic("it's a number")
}

test "on a phone the joy label's text is at least 11 pixels, and stays on the screen" {
  tab = open_festival()
  tab.resize(375, 667)
  for name in ["A4", "H4", "B1"] {
    tab.hover(plot(name))
    label = tab.bounding_box(css(".promise rect"))
    expect label.x >= 0.0 and label.x + label.width <= 375.0

    // The text is scaled with the shape behind it.
    scale = label.width / units(tab, ".promise rect", "width")
    expect units(tab, ".promise text", "font-size") * scale >= 11.0
  }
}

fn guest_news(tab: BrowserTab, tile: Str, name: Str) -> Text? {
  tab.click(css(".tile[aria-label='{tile}']"))
  tab.hover(plot(name))
  expect tab.count(css(".promise")) == 1
  tab.texts(css(".board .outlook")).first()
}

test "the forecast says when seating the guest would please it" {
  tab = open_valley_seven()
  place(tab, "Tanuki", "D6")
  wait(3s)
  expect guest_news(tab, "Guest", "D5") == "The guest would be pleased."
  expect tab.count(css(".ghost-piece .traveler.pleased")) == 1
  expect guest_news(tab, "Guest", "B2") is none
  expect tab.count(css(".ghost-piece .traveler.hopeful")) == 1

  // A move that leaves it pleased is no news.
  place(tab, "Guest", "D5")
  wait(3s)
  expect guest_news(tab, "Tanuki", "E6") is none
}

test "the forecast says when a tile would please the seated guest, or stop pleasing it" {
  tab = open_valley_seven()
  place(tab, "Guest", "D5")
  wait(3s)
  expect guest_news(tab, "Tanuki", "D6") == "The guest would be pleased."
  expect tab.count(css("[data-spot=D5] .ghost-piece .pleased")) == 1
  tab.click(plot("D6"))
  wait(3s)
  expect guest_news(tab, "Footbridge", "E7") == "The guest would no longer be pleased."
  expect tab.count(css("[data-spot=D5] .ghost-piece .hopeful")) == 1
}

test "the forecast for the day's last move says whether there would be a gift" {
  tab = open_with_pleased_guest()
  expect guest_news(tab, "Footbridge", "E1") == "The guest would be pleased: +30."
  expect guest_news(tab, "Footbridge", "E7") == "The guest would no longer be pleased."
}

test "the forecast warns that a waiting guest would pass by, which costs nothing" {
  tab = open_festival()
  for name in ["B5", "C6", "D4"] { place(tab, "Tanuki", name) }
  wait(5s)
  expect guest_news(tab, "House", "D5") is none
  tab.click(plot("D5"))
  place(tab, "Guest", "F1")
  wait(5s)
  expect guest_news(tab, "Kettle", "F6") == "The guest would be disappointed."
  tab.click("Undo")
  expect guest_news(tab, "Kettle", "F6") == "Last tile! The guest would pass by."
  tab.click(plot("F6"))
  wait(5s)
  expect figures(tab) == ["24", "15", "0", "39"]
}
