import json
import test_tabs { BrowserTab, css, wait }
import ./helpers { act_out, open_free_build, open_quietly, open_save, place, plot }
import ./rules/land { Plot }
import ./rules/progress { Progress }
import ./rules/saves { three_games }
import ./rules/tales { winning_moves }

with test_tabs

// Each form has a part that no other has, so these say what's really drawn.
const telltales = [
  ("house", ".window"), ("kettle", ".studs"), ("well", "ellipse.spring"), ("bridge", ".rail"),
  ("lantern", ".paper"), ("shrine", "path.crimson"), ("leaf", ".leaf"), ("tail", ".tail"),
]

fn drawn_at(tab: BrowserTab, name: Str, layer: Str = "") -> List<Text> {
  telltales
    .filter(((_, part)) => tab.count(css("[data-spot={name}] {layer} {part}")) > 0)
    .map(((thing, _)) => "{thing}")
}

test "a building is drawn plain, a disguise has a leaf, and a hybrid has its halves and a tail" {
  tab = open_quietly()
  expect drawn_at(tab, "G4") == ["bridge"] and drawn_at(tab, "G3") == ["lantern", "leaf"]
  tab.click("Tale 3")
  expect drawn_at(tab, "B5") == ["well"] and drawn_at(tab, "C4") == ["house"]
  expect drawn_at(tab, "D4") == ["kettle", "bridge", "leaf", "tail"]
  tab.click("Tale 8")
  expect drawn_at(tab, "D4") == ["shrine"]
}

test "a three-way tie is drawn in three parts" {
  tab = open_quietly()
  tab.click("Tale 6")
  act_out(tab, winning_moves(:muddle)[..2])
  tab.click(plot("E4"))
  wait(600ms)
  expect drawn_at(tab, "D4") == ["kettle", "well", "lantern", "leaf", "tail"]
}

test "a five-way tie is foretold and drawn in five parts, with its tail" {
  tab = open_free_build()
  for (tile, name) in [
    ("House", "D2"), ("House", "D3"), ("Tanuki", "E1"), ("Kettle", "D1"), ("Tanuki", "E2"),
    ("Shrine", "D4"), ("Kettle", "C2"), ("Tanuki", "C3"),
  ] {
    place(tab, tile, name)
  }

  wait(5s)
  parts: List<Text> = ["house", "well", "bridge", "lantern", "shrine", "leaf", "tail"]
  tab.click("Shrine")
  tab.hover(plot("C4"))
  expect drawn_at(tab, "C3", layer: ".ghost-piece") == parts
  tab.click(plot("C4"))
  wait(5s)
  expect drawn_at(tab, "C3") == parts and tab.count(css(".ghost-piece")) == 0
}

fn parts_of(piece: Piece, is_night: Bool) -> List<Text> {
  match piece {
    :building(form) => [form.name]
    :tanuki(_) if is_night => ["leaf", "tail"]
    :tanuki([form]) => [form.name, "leaf"]
    :tanuki(shape) => shape.map(form => "{form.name}") + ["leaf", "tail"]
    :guest(_) => panic("free build has no guests")
  }
}

fn expect_drawn(tab: BrowserTab, plots: [Plot], is_night: Bool) {
  for spot in grid.all_spots {
    piece = plots[spot].piece else continue
    name = grid.name_of(spot)
    expect drawn_at(tab, name) == parts_of(piece, is_night)
    dancers = if is_night and piece is :tanuki(_) { 1 } else { 0 }
    expect tab.count(css("[data-spot={name}] .dancer")) == dancers
  }
}

test "in a full valley every disguise drops at night and is back at dawn, and no building changes" {
  plots = json.decode<Progress>(three_games).current.game().village.land
  tab = open_save(three_games)
  expect_drawn(tab, plots, is_night: false)
  tab.click("Call the night")
  expect_drawn(tab, plots, is_night: true)
  tab.click("Greet the morning")
  expect_drawn(tab, plots, is_night: false)
}

test "plots are drawn touching exactly when they're neighbors" {
  for from in grid.all_spots {
    for to in grid.all_spots {
      (across, down) = ((x_of(from) - x_of(to)).abs(), (y_of(from) - y_of(to)).abs())
      expect ((across, down) is (100, 0) | (50, 72)) == grid.neighbors(from).has(to)
    }
  }
}

test "by day each plot shows its name, and at night none does" {
  tab = open_quietly()
  for mode in ["Tales", "Free build"] {
    tab.click(mode)
    names = tab.texts(css(".plot-name"))
    expect names.size == tab.count(css(".plot"))
    for i, box in tab.bounding_boxes(css(".plot-name")) {
      (x, y) = (box.x + box.width / 2.0, box.y + box.height / 2.0)
      around = tab.bounding_box(plot(names[i]))
      expect around.x < x < around.x + around.width
      expect around.y + around.height * 0.25 < y < around.y + around.height * 0.75
    }
  }

  tab.click("Call the night")
  expect tab.count(css(".plot-name")) == 0
}
