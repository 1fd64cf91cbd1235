import test_tabs { css, open_tab, wait }
import ../helpers { tick, tower }

with test_tabs

test "Run plays two ticks a second, and Pause holds the tick" {
  tab = open_tab("/")
  wait(2s)
  expect tick(tab) == "Tick 0"
  tab.click("Run")
  wait(1600ms)
  tab.click("Pause")
  wait(2s)
  expect tick(tab) == "Tick 3"
  expect tab.texts(css(".commentary span")) == ["Amber rises to 2. Jade rises to 7."]
  expect tower(tab, "#real")
    == "The real thing. Amber is shut on 2. Jade is shut on 7. Bea is in Amber. Cal is waiting on 7."
}

test "a replay stops at its end, and plays the same way again" {
  tab = open_tab("/")
  tab.click("Run")
  wait(3100ms)
  first_time = tower(tab, "#real")
  wait(20s)
  tab.click("Replay")
  expect tick(tab) == "Tick 0"
  wait(3100ms)
  expect tick(tab) == "Tick 6" and tower(tab, "#real") == first_time
}

test "stepping pauses, and stays within the replay" {
  tab = open_tab("/")
  tab.click("Back one tick")
  tab.click("Run")
  tab.click("Forward one tick")
  wait(2s)
  expect tick(tab) == "Tick 1"
  tab.click("Skip to the end")
  tab.click("Forward one tick")
  tab.click("Back one tick")

  // Amber lets Dot out on 7 at tick 15, and is back on the middle floor at tick 18.
  expect tick(tab) == "Tick 17"
}
