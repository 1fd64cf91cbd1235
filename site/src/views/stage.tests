import test_tabs { css, open_tab }
import ../helpers { choose, tick, tower, traced_floors }

with test_tabs

test "the theory only runs once it's whole" {
  tab = open_tab("/")
  expect tab.is_visible("Choose 2 more cards below, and your theory will run here.")
  tab.click("Jade first")
  expect tab.is_visible("Choose 1 more card below, and your theory will run here.")
  expect tab.count(css("#timeline .theory")) == 0
  choose(tab, "Waiting", "The lobby")
  expect tab.count(css(".vacancy")) == 0 and tab.count(css("#timeline .theory")) == 1
}

test "a wrong theory parts from the real thing, which is pointed out when it happens" {
  tab = open_tab("/")
  tab.click("Jade first")
  choose(tab, "Waiting", "The lobby")
  tab.type("Tick", "10")
  expect tab.texts(css(".comparison")) == [""] and tab.count(css(".parting")) == 0

  // Jade lets Cal out on 2 at tick 10, and then heads for the middle and not the lobby.
  tab.type("Tick", "12")
  expect tab.texts(css(".comparison"))
    == ["They part at tick 11. Jade is shut on 3, but your theory has it shut on 1."]
  expect tab.attribute(css(".parting"), "x") == "352"
  expect traced_floors(tab, "#timeline .real .car-jade")[10..] == [2, 3, 4]
  expect traced_floors(tab, "#timeline .theory .car-jade")[10..] == [2, 1, 1]
  expect tower(tab, "#real").contains("Jade is shut on 4.")
  expect tower(tab, "#theory").contains("Jade is shut on 1.")

  tab.click("They part at tick 11.")
  expect tick(tab) == "Tick 11"
}

test "at the end, another card shows its whole replay at once" {
  tab = open_tab("/")
  tab.click("Amber first")
  choose(tab, "Waiting", "The middle")
  tab.click("Skip to the end")
  expect tick(tab) == "Tick 18" and tab.is_visible("Your theory matches on this schedule.")
  tab.click("The lobby")
  expect tab.value("Tick") == "21"
  expect tick(tab) == "Tick 21" and not tab.is_visible("Your theory matches on this schedule.")
}
