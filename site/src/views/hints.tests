import test_tabs { BrowserTab, css, open_tab }
import ../helpers { choose, stars, suspects }

with test_tabs

// What the hidden questions' tabs say is left, in order.
fn left(tab: BrowserTab) -> List<Text> { tab.texts(css(".slot .left")) }

fn watch_one(tab: BrowserTab, from: Int, to: Int) {
  if tab.is_enabled("Clear") { tab.click("Clear") }
  tab.click("Add a passenger")
  tab.type("Bea's floor", "{from}")
  tab.type("Bea's destination", "{to}")
  tab.click("Skip to the end")
}

test "each hidden question says how many of its cards are left, for free" {
  tab = open_tab("/")
  expect left(tab) == ["2 of 2 left", "4 of 4 left"] and tab.count(css(".given .left")) == 0
  expect tab.count(css(".settled")) == 0
  tab.click("Skip to the end")
  expect left(tab) == ["2 of 2 left", "1 of 4 left"] and stars(tab) == "3 of 3 stars"
  expect tab.texts(css(".settled small")) == ["Waiting"]
}

test "what's left follows the notebook, and looks the same whichever card is chosen" {
  tab = open_tab("/?case=8")
  watch_one(tab, 2, 1)
  watch_one(tab, 5, 2)
  choose(tab, "Tied cars", each("Amber first", "Jade first"))
  expect suspects(tab) == "192 of 1,536 policies fit what you've seen"
  expect left(tab) == [
    "2 of 4 left", "1 of 2 left", "2 of 2 left", "4 of 4 left", "2 of 2 left", "3 of 3 left",
    "2 of 4 left",
  ]
  expect tab.texts(css(".settled small")) == ["Tied cars"]
}
