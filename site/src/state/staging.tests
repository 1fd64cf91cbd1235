import test_tabs { BrowserTab, open_tab, wait }
import ../helpers { choose, hotel_opening, staged, tick }

with test_tabs

// Each thing that a tab can save.
type Save = card | experiment | rejection | passengers | fresh_start

fn save(tab: BrowserTab, kind: Save) {
  match kind {
    :card => choose(tab, "Tied cars", "Jade first")
    :experiment => tab.click("Skip to the end")
    :rejection => {
      choose(tab, "Tied cars", "Jade first")
      if tab.address() == "/" {
        choose(tab, "Waiting", "Stays put")
      } else {
        choose(tab, "Which car", "Own turf")
      }

      tab.click("Submit theory")
    }
    :passengers => tab.click("Add a passenger")
    :fresh_start => {
      tab.click("Start this case over")
      tab.click("Start over")
    }
  }
}

test "another tab stops the replay and ends Undo only by changing these passengers" {
  set_time_limit(120s)
  (address, kind) = (each("/", "/?case=2"), Save.all[each(0..Save.all.size)])
  (tab, other) = (open_tab("/"), open_tab(address))
  for step in ["Remove Bea", "Remove Cal", "Undo", "Run"] { tab.click(step) }
  wait(1s)
  save(other, kind)
  wait(1s)

  is_changed = address == "/" and kind is :passengers | :fresh_start
  expect (staged(tab) != hotel_opening[1..]) == is_changed
  expect (tick(tab) == "Tick 0") == is_changed and tab.is_visible("Pause") != is_changed
  expect tab.is_disabled("Undo") == is_changed and tab.is_disabled("Redo") == is_changed
}

test "Undo reaches back 100 steps" {
  set_time_limit(120s)
  tab = open_tab("/")
  tab.click("Remove Dot")
  for step in 0..100 { tab.type("Bea's tick", "{1 + step % 11}") }
  for _ in 0..99 { tab.click("Undo") }
  expect staged(tab)[0] == "Bea 1: 1 to 5"
  tab.click("Undo")
  expect staged(tab) == hotel_opening[..2] and tab.is_disabled("Undo")
}
