import test_tabs
import ./helpers { open_festival }

with test_tabs

test "random clicks and reloads never break the page" {
  set_time_limit(120s)
  tab = open_festival()
  tab.run_random_steps(150)
}
