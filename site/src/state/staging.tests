// Undo and Redo, and what a change of passengers does to the replay, in this tab or from another.
import test_tabs { open_tab, wait }
import ../helpers { Work, do_work, hotel_opening, staged, store_dossier, tick, under_way }

with test_tabs

test "a change during a run stops it and goes back to the start" {
  tab = open_tab("/")
  tab.click("Run")
  wait(2s)
  tab.click("Remove Bea")
  wait(2s)
  expect tick(tab) == "Tick 0" and tab.is_visible("Run")
}

test "Undo and Redo go through the changes" {
  tab = open_tab("/")
  tab.click("Remove Bea")
  tab.click("Clear")
  tab.click("Undo")
  tab.click("Undo")
  expect staged(tab) == hotel_opening and tab.is_disabled("Undo")
  tab.click("Redo")
  expect staged(tab) == hotel_opening[1..]
}

test "Undo reaches back 100 steps" {
  set_time_limit(120s)
  tab = open_tab("/")
  tab.click("Remove Dot")
  for step in 0..100 { tab.type("Bea's tick", "{1 + step % 11}") }
  for _ in 0..99 { tab.click("Undo") }
  expect staged(tab)[0] == "Bea 1: 1 to 5"
  tab.click("Undo")
  expect staged(tab) == hotel_opening[..2] and tab.is_disabled("Undo")
}

test "undoing a suggestion, and redoing it, keeps the focus too" {
  tab = open_tab("/")
  tab.press_in("Suggest an experiment", "enter")
  for button in ["Undo", "Redo"] {
    tab.press_in(button, "enter")
    wait(1s)
    expect tab.is_disabled(button) and tab.is_focused(button)
  }

  expect staged(tab) == ["Bea 0: 4 to 3"]
}

test "Undo can't erase what another tab has staged" {
  (first, second) = (open_tab("/"), open_tab("/"))
  first.click("Remove Bea")
  wait(1s)
  second.click("Remove Cal")
  wait(1s)
  expect staged(first) == ["Dot 5: 3 to 7"] and first.is_disabled("Undo")
}

test "cleared passengers can be brought back after another tab has played another building" {
  (first, second) = (open_tab("/"), open_tab("/?case=2"))
  first.click("Clear")
  wait(1s)
  second.click("Closest car")
  wait(1s)
  expect first.is_enabled("Undo")
  first.click("Undo")
  expect staged(first) == hotel_opening
}

test "another tab stops the replay and ends Undo only by changing these passengers" {
  set_time_limit(120s)
  (number, work) = (each(8, 1234), Work.all[each(0..Work.all.size)])
  (tab, other) = (open_tab("/?case=8"), open_tab("/?case={number}"))
  for it in [8, 1234] { store_dossier(tab, it, under_way) }
  for it in [tab, other] { it.reload() }
  for step in ["Remove Bea", "Remove Cal", "Undo", "Run"] { tab.click(step) }
  wait(1s)
  do_work(other, work)
  wait(1s)

  is_changed = number == 8 and work is :passengers | :suggestion | :fresh_start
  expect (staged(tab) != hotel_opening[1..]) == is_changed
  expect (tick(tab) == "Tick 0") == is_changed and tab.is_visible("Pause") != is_changed
  expect tab.is_disabled("Undo") == is_changed and tab.is_disabled("Redo") == is_changed
}
