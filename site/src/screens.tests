// What fits on a phone, and where it goes. These run in Chromium, since they need a layout.
import test_tabs { BrowserTab, css, wait }
import ./helpers {
  act_out, open_as_the_fox_left, open_festival, open_touch_screen, open_with_pleased_guest, place,
  plot,
}
import ./rules/game { Move }
import ./rules/tales { Tale, winning_moves }

with test_tabs

test "every way to play fits a phone" {
  tab = open_festival()
  tab.resize(360, 740)
  for mode in ["Tales", "Festival", "Free build"] {
    tab.click(mode)
    for part in ["html", ".page", ".tray"] { expect not tab.overflows_horizontally(css(part)) }
  }
}

fn expect_on_screen(tab: BrowserTab, parts: Str, width: F64, height: F64) {
  boxes = tab.bounding_boxes(css(parts))
  expect not boxes.is_empty()
  for box in boxes {
    expect box.x >= 0.0 and box.x + box.width <= width
    expect box.y >= 0.0 and box.y + box.height <= height
  }
}

test "on a phone that's on its side, the whole map, the hand and Undo fit without scrolling" {
  tab = open_festival()
  tab.resize(844, 390)
  for mode in ["Tales", "Festival", "Free build"] {
    tab.click(mode)
    for parts in [".page", ".plot", ".tile", ".tray > button"] {
      expect_on_screen(tab, parts, 844.0, 390.0)
    }

    expect not tab.bounding_box(css(".board")).overlaps(tab.bounding_box(css(".tray")))
  }

  tab.click("Call the night")
  expect_on_screen(tab, ".plot, .banner, .tray > button", 844.0, 390.0)
}

test "on a phone, either way up, the guest and the warning that it would pass by are in sight" {
  (width, height) = each((375, 667), (844, 390))
  tab = open_festival()
  tab.resize(width, height)
  for parts in [".plot", ".hand .tile", ".tile.guest", ".sought", ".tray > .round"] {
    expect_on_screen(tab, parts, F64(width), F64(height))
  }

  for name in ["B5", "C6", "D4"] { place(tab, "Tanuki", name) }
  place(tab, "House", "D5")
  wait(10s)
  tab.hover(plot("F6"))
  for parts in [".masthead", ".outlook"] { expect_on_screen(tab, parts, F64(width), F64(height)) }

  // Nothing covers it, and its words fit on it.
  label = tab.bounding_box(css(".outlook rect"))
  expect not tab.bounding_boxes(css(".tile, .sought, .promise, .bubble"))
    .any(box => box.overlaps(label))
  text = tab.bounding_box(css(".outlook text"))
  expect text.width < label.width and text.height >= 12.0
}

test "the banner that tells of the visit fits on the screen, with the map and Undo" {
  tab = open_with_pleased_guest()
  place(tab, "Footbridge", "E7")
  wait(5s)
  for (width, height) in [(375, 667), (900, 700), (844, 390)] {
    tab.resize(width, height)
    expect_on_screen(tab, ".plot, .banner, .tray > button", F64(width), F64(height))
  }

  expect not tab.bounding_box(css(".figures")).overlaps(tab.bounding_box(css(".tray")))
}

// A tie has the longest verdict, and valley 11's last guest seeks the longest name.
test "when the festival is over, the whole map, both buttons and Undo fit on a phone" {
  (width, height) = each((375, 667), (844, 390))
  tab = open_as_the_fox_left(11)
  tab.resize(width, height)
  expect tab.has_text(css(".banner"), "Wishy-Washy Well")
  expect tab.texts(css(".banner button")) == ["Keep building", "Next valley"]
  for parts in [".masthead", ".plot", ".banner", ".banner button", ".tray > button"] {
    expect_on_screen(tab, parts, F64(width), F64(height))
  }

  banner = tab.bounding_box(css(".banner"))
  expect not tab.bounding_boxes(css(".plot, .figures")).any(box => box.overlaps(banner))

  tab.click("Keep building")
  for parts in [".masthead", ".plot", ".tile", ".tray > button"] {
    expect_on_screen(tab, parts, F64(width), F64(height))
  }
}

// The page is at its top, and shows all that's needed to begin.
fn expect_tale_in_sight(tab: BrowserTab, title: Str, width: F64, height: F64) {
  expect tab.bounding_box(css(".page")).y == 0.0 and tab.texts(css(".tale h2")) == [title]
  expect tab.has_text(css(".prompt"), "Tap a plot")
  for parts in [".tale h2", ".goal", ".plot", ".tile", ".tray > button", ".prompt"] {
    expect_on_screen(tab, parts, width, height)
  }
}

test "on an upright phone the first tale is played, and the second begun, without scrolling" {
  tab = open_touch_screen(375, 667)
  expect_tale_in_sight(tab, "Tea for Two", 375.0, 667.0)
  for _ in 0..2 { tab.tap(plot("D4")) }
  wait(3s)
  expect_on_screen(tab, ".plot, .banner button, .tray > button", 375.0, 667.0)
  tab.tap("Next tale")
  expect_tale_in_sight(tab, "Half and Half", 375.0, 667.0)
}

// Each tile goes in the first place that it fits, which wins no tale.
fn losing_moves(tale: Tale) -> List<Move> {
  var game = tale.start(), moves = List<Move>()
  for tile in tale.puzzle().tiles {
    move = Move.place(tile, game.village.spots_for(tile)[0])
    expect game.play(move)
    moves.push(move)
  }

  moves
}

test "on a phone, either way up, every tale fits as it opens, and as it's lost or won" {
  set_time_limit(120s)
  tale = each(Tale.all)
  (width, height) = each((375, 667), (844, 390))
  tab = open_touch_screen(width, height)
  tab.set_frame_rate(4)
  tab.click("Tale {tale.number()}")
  for moves in [losing_moves(tale), winning_moves(tale)] {
    // On its side, the notes stay where they were scrolled to reach the tale's number.
    if width > height { tab.scroll_by(css(".goal"), 0.0, -500.0) }
    expect_tale_in_sight(tab, tale.puzzle().title, F64(width), F64(height))
    act_out(tab, moves)
    expect tab.bounding_box(css(".page")).y == 0.0
    expect_on_screen(tab, ".plot, .banner, .tray > button", F64(width), F64(height))
    if tab.is_visible("Try again") { tab.click("Try again") }
  }

  expect tab.count(css(".chapters .won")) == 1
  tab.click("Hint")
  expect tab.is_visible(tale.puzzle().story) and tab.is_visible(tale.puzzle().hint)
}

test "however a tale is opened, it's at the top of the page" {
  set_time_limit(120s)
  (played, button, title) = each<(List<Text>, Text, Text)>(
    ([], "Tale 1", "Tea for Two"),
    ([], "Tale 6", "A Proper Muddle"),
    (["D4"], "Next tale", "Half and Half"),
    (["C3"], "Try again", "Tea for Two"),
    ([], "Tales", "Tea for Two"),
  )
  tab = open_touch_screen(375, 667)
  if button == "Tales" { tab.tap("Festival") }
  for name in played { tab.click(plot(name)) }
  wait(3s)
  tab.scroll_by(css(".stage"), 0.0, 40.0)
  expect tab.bounding_box(css(".page")).y < 0.0
  tab.tap(button)
  expect_tale_in_sight(tab, title, 375.0, 667.0)
}

test "where a tale is one note, it's in order, above the map on a tablet and otherwise beside it" {
  (width, height) = each((768, 1024), (1280, 800), (844, 390))
  tab = open_touch_screen(width, height)
  parts = [".tale h2", ".lore > p", ".goal", ".chapters"].map(part => tab.bounding_box(css(part)))
  for at in 1..parts.size { expect parts[at - 1].y + parts[at - 1].height <= parts[at].y }

  (map, tile) = (tab.bounding_box(css(".board")), tab.bounding_box(css(".tile")))
  for part in parts {
    expect if width == 768 { part.y + part.height <= map.y } else { part.x >= map.x + map.width }
  }

  expect if width == 844 { tile.x >= map.x + map.width } else { tile.y >= map.y + map.height }
}
