import json
import test_tabs { BrowserTab, open_blank_tab, open_tab, role, wait }
import ./helpers { plot, store_save }
import ./rules/fox { fox_moves }
import ./rules/progress { Progress }

test "the sound stays off once it's turned off" with test_tabs {
  tab = open_tab("/")
  expect tab.attribute("Sound", "aria-pressed") == "true"
  tab.click("Sound")
  tab.reload()
  expect tab.attribute("Sound", "aria-pressed") == "false"
}

test "a ripple and a whole dance play with the sound on" with test_tabs {
  tab = open_tab("/")
  tab.click(plot("D4"))
  wait(20s)
  expect tab.is_visible("Pon poko pon! You did it.")
}

type Listener { is_awake: Bool = false, notes_heard: Int = 0 }

Listener is Speaker {
  fn wake(edit self) { @is_awake = true }

  fn play(edit self, _note: Note) {
    if @is_awake { @notes_heard += 1 }
  }
}

test "a tile knocks and its change rings, unless the sound is off"
    with test_tabs, Speaker = Listener {} {
  tab = open_tab("/")
  tab.click(plot("D4"))
  wait(1s)
  expect Speaker.notes_heard == 2
  tab.click("Sound")
  wait(20s)
  expect tab.is_visible("Pon poko pon! You did it.") and Speaker.notes_heard == 2
}

// The tune has a note for each digit, and the drum has four beats in every eight.
const dance_notes = tune.bytes.count(note => note != '-') + tune.size / 2

test "the dance is heard if calling the night is a visit's first move"
    with test_tabs, Speaker = Listener {} {
  tab = open_tab("/")
  tab.click("Free build")
  tab.click("Call the night")
  wait(20s)
  expect Speaker.notes_heard == dance_notes
}

// A free build is open by day, and the festival waits on the shelf at its first night.
fn open_before_a_dance() -> BrowserTab {
  var saved = Progress {}
  saved.start(:festival(1))
  for move in fox_moves(1) {
    if move == :dawn { break }
    expect saved.make(move)
  }

  saved.switch_to(:sandbox)
  tab = open_blank_tab()
  store_save(tab, json.encode(saved))
  tab.visit("/")
  tab
}

type Cue = click_night | key_night | click_festival | key_festival

test "however a visit's first press starts a dance, all of it is heard"
    with test_tabs, Speaker = Listener {} {
  tab = open_before_a_dance()

  // A browser would refuse this before a press, and the sound might then stay off.
  expect not Speaker.is_awake
  match each(Cue.all) {
    :click_night => tab.click("Call the night")
    :key_night => tab.press_in("Call the night", "enter")
    :click_festival => tab.click("Festival")
    :key_festival => tab.press_in(role(:tab, "Free build"), "left")
  }

  wait(20s)
  expect tab.is_visible("Greet the morning") and Speaker.notes_heard == dance_notes
}
