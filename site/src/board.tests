import test_tabs { BrowserTab, css, wait }
import ./helpers { act_out, open_quietly, plot }
import ./rules/tales { winning_moves }

with test_tabs

// Each form has a part that no other has, so these say what's really drawn.
const telltales = [
  ("house", ".window"), ("kettle", ".studs"), ("well", "ellipse.spring"), ("bridge", ".rail"),
  ("lantern", ".paper"), ("shrine", "path.crimson"), ("leaf", ".leaf"), ("tail", ".tail"),
]

fn drawn_at(tab: BrowserTab, name: Str) -> List<Text> {
  telltales
    .filter(((_, part)) => tab.count(css("[data-spot={name}] {part}")) > 0)
    .map(((thing, _)) => "{thing}")
}

test "a building is drawn plain, a disguise has a leaf, and a hybrid has its halves and a tail" {
  tab = open_quietly()
  expect drawn_at(tab, "G4") == ["bridge"] and drawn_at(tab, "G3") == ["lantern", "leaf"]
  tab.click("Tale 3")
  expect drawn_at(tab, "B5") == ["well"] and drawn_at(tab, "C4") == ["house"]
  expect drawn_at(tab, "D4") == ["kettle", "bridge", "leaf", "tail"]
  tab.click("Tale 8")
  expect drawn_at(tab, "D4") == ["shrine"]
}

test "a three-way tie is drawn in three parts" {
  tab = open_quietly()
  tab.click("Tale 6")
  act_out(tab, winning_moves(:muddle)[..2])
  tab.click(plot("E4"))
  wait(600ms)
  expect drawn_at(tab, "D4") == ["kettle", "well", "lantern", "leaf", "tail"]
}

test "plots are drawn touching exactly when they're neighbors" {
  for from in grid.all_spots {
    for to in grid.all_spots {
      (across, down) = ((x_of(from) - x_of(to)).abs(), (y_of(from) - y_of(to)).abs())
      expect ((across, down) is (100, 0) | (50, 72)) == grid.neighbors(from).has(to)
    }
  }
}
