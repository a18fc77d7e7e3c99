import test_tabs { open_tab, wait }
import ./helpers { plot }

test "the sound stays off once it's turned off" with test_tabs {
  tab = open_tab("/")
  expect tab.attribute("Sound", "aria-pressed") == "true"
  tab.click("Sound")
  tab.reload()
  expect tab.attribute("Sound", "aria-pressed") == "false"
}

test "a ripple and a whole dance play with the sound on" with test_tabs {
  tab = open_tab("/")
  tab.click(plot("D4"))
  wait(20s)
  expect tab.is_visible("Pon poko pon! You did it.")
}

type Listener { is_awake: Bool = false, notes_heard: Int = 0 }

Listener is Speaker {
  fn wake(edit self) { @is_awake = true }

  fn play(edit self, _note: Note) {
    if @is_awake { @notes_heard += 1 }
  }
}

test "a tile knocks and its change rings, unless the sound is off"
    with test_tabs, Speaker = Listener {} {
  tab = open_tab("/")
  tab.click(plot("D4"))
  wait(1s)
  expect Speaker.notes_heard == 2
  tab.click("Sound")
  wait(20s)
  expect tab.is_visible("Pon poko pon! You did it.") and Speaker.notes_heard == 2
}

// The tune has a note for each digit, and the drum has four beats in every eight.
const dance_notes = tune.bytes.count(note => note != '-') + tune.size / 2

test "the dance is heard if calling the night is a visit's first move"
    with test_tabs, Speaker = Listener {} {
  tab = open_tab("/")
  tab.click("Free build")
  tab.click("Call the night")
  wait(20s)
  expect Speaker.notes_heard == dance_notes
}
