import test_tabs { open_tab, wait }
import ./helpers { plot }

test "the sound stays off once it's turned off" with test_tabs {
  tab = open_tab("/")
  expect tab.attribute("Sound", "aria-pressed") == "true"
  tab.click("Sound")
  tab.reload()
  expect tab.attribute("Sound", "aria-pressed") == "false"
}

test "a ripple and a whole dance play with the sound on" with test_tabs {
  tab = open_tab("/")
  tab.click(plot("D4"))
  wait(20s)
  expect tab.is_visible("Pon poko pon! You did it.")
}
