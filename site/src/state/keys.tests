import test_tabs { open_tab, wait }
import ../helpers { staged, tick }

with test_tabs

test "the keys do what How to play says" {
  tab = open_tab("/")
  for key in [".", ".", ".", ","] { tab.press(key) }
  expect tick(tab) == "Tick 2"
  tab.press("r")
  wait(1100ms)
  tab.press("r")
  wait(1s)
  expect tick(tab) == "Tick 4"
  tab.press("e")
  expect tick(tab) == "Tick 18"

  tab.press("a")
  tab.press("ctrl+z")
  expect staged(tab).size == 3
  tab.press("ctrl+shift+z")
  expect staged(tab).size == 4

  tab.press("?")
  tab.press("a")
  expect tab.is_visible("True in every building") and staged(tab).size == 4
  tab.click("Got it")
  expect not tab.is_visible("True in every building")
}

test "the keys still work after a passenger's floor has been typed" {
  tab = open_tab("/")
  tab.press_in("Bea's floor", "5")
  expect staged(tab)[0] == "Bea 0: 5 to 1"
  tab.press("r")
  expect tab.is_visible("Pause")
  tab.press("r")
  expect not tab.is_visible("Pause")
  tab.press("a")
  expect staged(tab) == ["Bea 0: 5 to 1", "Cal 2: 7 to 2", "Dot 5: 3 to 7", "Eli 1: 1 to 7"]
  expect tab.is_focused("Bea's floor")
}

test "each key in How to play does the same with the focus on any kind of control" {
  set_time_limit(120s)
  control =
    each("Bea's tick", "Bea's floor", "Bea's destination", "Remove Bea", "Tick", "Jade first")
  (tab, plain) = (open_tab("/"), open_tab("/", browser: "another"))
  tab.focus(control)
  for command in commands {
    before = plain.screen()
    for it in [tab, plain] { it.press(command.keys.replace("mod", "ctrl")) }

    expect plain.screen() != before and tab.screen() == plain.screen()
  }
}

test "a field whose list is open keeps the keys to itself" {
  tab = open_tab("/")
  tab.press_in("Bea's floor", "alt+down")
  for key in ["a", "escape"] { tab.press(key) }
  expect staged(tab).size == 3
  tab.press("a")
  expect staged(tab).size == 4
}
