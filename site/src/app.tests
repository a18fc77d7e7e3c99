import test_tabs { css, open_tab }

test "a finished village is drawn with its fifteen tanuki" with test_tabs {
  tab = open_tab("/")
  expect tab.count(css(".furry, .disguise, .hybrid")) == 15
}
