import test_tabs { BrowserTab, css }

// What a tower shows, in the words that it gives a screen reader.
pub fn tower(tab: BrowserTab, selector: Str) -> Text {
  tab.attribute(css("{selector} .tower"), "aria-label") else panic("there's no such tower")
}

pub fn tick(tab: BrowserTab) -> Text { tab.texts(css(".commentary strong")).join("") }
