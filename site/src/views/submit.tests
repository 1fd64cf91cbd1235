import test_tabs { BrowserTab, css, open_tab, wait }
import ../helpers { choose, hotel_opening, solve_hotel, staged, stars, tick, tower, traced_floors }

with test_tabs

fn submit_wrong_parking(tab: BrowserTab) {
  choose(tab, "Tied cars", "Jade first")
  choose(tab, "Waiting", "Stays put")
  tab.click("Submit theory")
}

test "half a theory can't be submitted" {
  tab = open_tab("/")
  tab.click("Jade first")
  expect tab.is_disabled("Submit theory")
}

test "a rejection gives a short schedule, and plays it up to the difference" {
  tab = open_tab("/")
  submit_wrong_parking(tab)
  expect tab.texts(css(".witnesses li")) == ["Bea calls at tick 0, from 2 to 1."]
  expect tab.texts(css(".finding"))
    == ["At tick 4, Amber is shut on 2, but your theory has it shut on 1."]
  expect traced_floors(tab, "dialog .real .car-amber") == [2, 2, 1, 1, 2, 3, 4]
  expect traced_floors(tab, "dialog .theory .car-amber") == [2, 2, 1, 1, 1, 1, 1]

  tab.click("Watch it happen")
  wait(10s)
  expect staged(tab) == ["Bea 0: 2 to 1"] and tick(tab) == "Tick 4"
  expect tower(tab, "#real").contains("Amber is shut on 2.")
  expect tower(tab, "#theory").contains("Amber is shut on 1.")

  tab.click("Run")
  wait(10s)
  expect tick(tab) == "Tick 6"
}

test "a dismissed rejection leaves the timeline alone, and stays in the notebook" {
  tab = open_tab("/")
  submit_wrong_parking(tab)
  tab.press("escape")
  expect staged(tab) == hotel_opening and tab.texts(css(".fit")) == ["Parts at tick 4"]
}

test "a wrong theory costs one star, however often it's sent" {
  tab = open_tab("/")
  expect stars(tab) == "3 of 3 stars"
  submit_wrong_parking(tab)
  tab.reload()
  tab.click("Submit theory")
  tab.click("Back to my theory")
  expect stars(tab) == "2 of 3 stars"

  choose(tab, "Waiting", "The middle")
  tab.click("Submit theory")
  expect tab.texts(css(".tally")) == ["The Marlowe Hotel, solved with 1 rejected theory."]
}

test "the right theory solves the case for good, and its policy can be read again" {
  tab = open_tab("/")
  solve_hotel(tab)
  expect tab.texts(css(".uncovered dd")) == ["Jade first", "The middle"]
  tab.click("Stay here")
  tab.click("The lobby")
  tab.reload()
  tab.click("Read the policy")
  expect tab.texts(css(".uncovered dd")) == ["Jade first", "The middle"]
  expect tab.attribute(css("dialog .stars"), "aria-label") == "3 of 3 stars"
}
