import test_tabs { css, open_tab }
import ../helpers { solve_hotel }

with test_tabs

test "the right theory solves the case for good, and its policy can be read again" {
  tab = open_tab("/")
  solve_hotel(tab)
  expect tab.texts(css(".uncovered dd")) == ["Jade first", "The middle"]
  tab.click("Stay here")
  tab.click("The lobby")
  tab.reload()
  tab.click("Read the policy")
  expect tab.texts(css(".uncovered dd")) == ["Jade first", "The middle"]
  expect tab.attribute(css("dialog .stars"), "aria-label") == "3 of 3 stars"
}
