import test_tabs { open_tab, wait }
import ./helpers { open_festival, piece_at, place }

with test_tabs

test "a question that was left open can't give up a village that was built since in another tab" {
  first = open_festival()
  place(first, "Kettle", "B3")
  first.click("Start over")

  second = open_tab("/")
  second.click("Another valley")
  second.click("Leave it")
  place(second, "Tanuki", "D4")
  wait(3s)
  built = piece_at(second, "D4")
  expect built.starts_with("Tanuki")

  if first.is_visible("Leave it") { first.click("Leave it") }
  wait(1s)
  expect first.is_visible("Valley 2") and piece_at(first, "D4") == built
}
