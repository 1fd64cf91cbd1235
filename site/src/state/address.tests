import test_tabs { css, open_tab }

with test_tabs

test "a random tower's address opens the same tower for a friend" {
  tab = open_tab("/")
  tab.click("Random tower")
  friend = open_tab(tab.address(), browser: "friend")
  expect friend.texts(css("h1")) == tab.texts(css("h1")) and tab.has_text(css("h1"), "Tower ")
}

test "an address that names no case says so, and opens the first" {
  tab = open_tab(each("/?case=9", "/?case=lift", "/?case=99999999999999999999999"))
  expect tab.count(css(".alert")) == 1 and tab.texts(css("h1")) == ["The Marlowe Hotel"]
  tab.click("Pell & Daughters")
  expect tab.count(css(".alert")) == 0
}
