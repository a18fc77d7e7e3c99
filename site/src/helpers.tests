import test_tabs { BrowserTab, css }

// A plot is found by its name, such as "C4", whatever stands on it.
pub fn plot(name: Str) -> Text { css(".plot[aria-label^='{name}:']") }

// What the page says is on this plot.
pub fn piece_at(tab: BrowserTab, name: Str) -> Text {
  label = tab.attribute(plot(name), "aria-label") else panic("a plot has a label")
  label[4..]
}

pub fn place(tab: BrowserTab, tile: Str, name: Str) {
  tab.click(css(".tile[aria-label='{tile}']"))
  tab.click(plot(name))
}
