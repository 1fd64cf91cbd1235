import test_tabs { css, open_tab, wait }
import ./helpers { stage_trips, staged, tick, tower }
import ./rules/schedule { trip }
import ./state/keys

with test_tabs

test "Run plays two ticks a second, and Pause holds the tick" {
  tab = open_tab("/")
  wait(2s)
  expect tick(tab) == "Tick 0"
  tab.click("Run")
  wait(1600ms)
  tab.click("Pause")
  wait(2s)
  expect tick(tab) == "Tick 3"
  expect tab.texts(css(".commentary span")) == ["Amber rises to 2. Jade rises to 7."]
  expect tower(tab, "#real")
    == "The real thing. Amber is shut on 2. Jade is shut on 7. Bea is in Amber. Cal is waiting on 7."
}

test "the tower draws each car and passenger on the right floor" {
  tab = open_tab("/")
  tab.type("Tick", "4")

  // Floor 1's slab is at 376, and each floor is 48 higher. Amber is on 3, and Jade is open on 7.
  expect tab.texts(css("#real .dial-number")) == ["3", "7"]
  expect tab.attribute(css("#real .car-amber .cab"), "style") == "transform: translateY(280px);"
  expect tab.attribute(css("#real .car-jade .cab.open"), "style") == "transform: translateY(88px);"
  expect tab.attribute(css("#real .guest-bea"), "style") == "transform: translate(122px, 279px);"
  expect tab.attribute(css("#real .guest-cal"), "style") == "transform: translate(174px, 87px);"
  expect tab.count(css("#real .doors.open")) == 1 and tab.count(css("#real .guest-dot.absent")) == 1
}

test "a replay stops at its end, and plays the same way again" {
  tab = open_tab("/")
  tab.click("Run")
  wait(3100ms)
  first_time = tower(tab, "#real")
  wait(20s)
  tab.click("Replay")
  expect tick(tab) == "Tick 0"
  wait(3100ms)
  expect tick(tab) == "Tick 6" and tower(tab, "#real") == first_time
}

test "a call in the tick when a car empties comes too soon for it to forget its direction" {
  (called, amber) = each((3, "Amber rises to 4."), (4, "Amber opens on 2."))
  tab = open_tab("/?case=4")
  stage_trips(tab, [trip(0, 2, 3), trip(called, 2, 1), trip(called, 4, 7)])
  tab.type("Tick", "{called + 1}")
  expect tab.has_text(css(".commentary"), amber)
}

test "stepping pauses, and stays within the replay" {
  tab = open_tab("/")
  tab.click("Back one tick")
  tab.click("Run")
  tab.click("Forward one tick")
  wait(2s)
  expect tick(tab) == "Tick 1"
  tab.click("Skip to the end")
  tab.click("Forward one tick")
  tab.click("Back one tick")

  // Amber lets Dot out on 7 at tick 15, and is back on the middle floor at tick 18.
  expect tick(tab) == "Tick 17"
}

test "a newcomer is told what to do, until they've run an experiment" {
  tab = open_tab("/")
  expect tab.is_visible("Why did the elevator do that?")
  tab.click("Skip to the end")
  tab.click("Back one tick")
  tab.reload()
  expect not tab.is_visible("Why did the elevator do that?")
}

test "the keys do what the help sheet says" {
  tab = open_tab("/")
  for key in [".", ".", ".", ","] { tab.press(key) }
  expect tick(tab) == "Tick 2"
  tab.press("r")
  wait(1100ms)
  tab.press("r")
  wait(1s)
  expect tick(tab) == "Tick 4"
  tab.press("e")
  expect tick(tab) == "Tick 18"

  tab.press("a")
  tab.press("ctrl+z")
  expect staged(tab).size == 3
  tab.press("ctrl+shift+z")
  expect staged(tab).size == 4

  tab.press("?")
  tab.press("a")
  expect tab.is_visible("True in every building") and staged(tab).size == 4
  tab.click("Got it")
  expect not tab.is_visible("True in every building")
}

test "random use breaks nothing" {
  set_time_limit(120s)
  tab = open_tab(each("/", "/?case=8"))
  tab.run_random_steps(120)
}

test "passengers show where they're going, queue apart, and end up there" {
  tab = open_tab("/")
  tab.type("Cal's tick", "0")
  tab.type("Cal's floor", "1")
  expect tab.texts(css("#real .destination")) == ["5", "2", "7"]
  expect tab.attribute(css("#real .guest-bea"), "style") == "transform: translate(86px, 376px);"
  expect tab.attribute(css("#real .guest-cal"), "style") == "transform: translate(73px, 376px);"
  tab.click("Skip to the end")
  expect tab.attribute(css("#real .guest-bea"), "style") == "transform: translate(210px, 184px);"
}

test "the keys still work after a passenger's floor has been typed" {
  tab = open_tab("/")
  tab.press_in("Bea's floor", "5")
  expect staged(tab)[0] == "Bea 0: 5 to 1"
  tab.press("r")
  expect tab.is_visible("Pause")
  tab.press("r")
  expect not tab.is_visible("Pause")
  tab.press("a")
  expect staged(tab) == ["Bea 0: 5 to 1", "Cal 2: 7 to 2", "Dot 5: 3 to 7", "Eli 1: 1 to 7"]
  expect tab.is_focused("Bea's floor")
}

test "each key in the help sheet does the same with the focus on any kind of control" {
  set_time_limit(120s)
  control =
    each("Bea's tick", "Bea's floor", "Bea's destination", "Remove Bea", "Tick", "Jade first")
  (tab, plain) = (open_tab("/"), open_tab("/", browser: "another"))
  tab.focus(control)
  for command in keys.commands {
    before = plain.screen()
    for it in [tab, plain] { it.press(command.keys.replace("mod", "ctrl")) }

    expect plain.screen() != before and tab.screen() == plain.screen()
  }
}

test "a field whose list is open keeps the keys to itself" {
  tab = open_tab("/")
  tab.press_in("Bea's floor", "alt+down")
  for key in ["a", "escape"] { tab.press(key) }
  expect staged(tab).size == 3
  tab.press("a")
  expect staged(tab).size == 4
}
