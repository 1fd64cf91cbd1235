import test_tabs { css, open_tab }
import ../helpers { choose }

with test_tabs

test "the given habits show, and the hidden ones don't" {
  tab = open_tab("/")
  expect tab.texts(css(".slot b")) == [
    "Closest car", "?", "Turns on a dime", "Nearest stop", "Higher floor", "Stops for anyone", "?",
  ]
  expect tab.texts(css("[role=tabpanel] h3")) == ["If the cars tie for a call, which one goes?"]
  expect tab.count(css(".habit")) == 2 and tab.count(css(".habit[aria-pressed=true]")) == 0
}

test "a card takes the place of the last, and a second click puts it back" {
  tab = open_tab("/")
  choose(tab, "Waiting", "The lobby")
  tab.click("Opposite ends")
  expect tab.texts(css(".habit[aria-pressed=true] b")) == ["Opposite ends"]
  expect tab.texts(css(".slot b")).last() == "Opposite ends"
  tab.click("Opposite ends")
  expect tab.texts(css(".slot b")).last() == "?"
}

test "a given habit can't be changed" {
  tab = open_tab("/")
  tab.click(css(".slot small", text: "Next stop"))
  expect tab.texts(css(".habit[aria-pressed=true] b")) == ["Nearest stop"]
  expect tab.count(css(".habit:disabled")) == 4
}
