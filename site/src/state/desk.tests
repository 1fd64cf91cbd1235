import test_tabs { css, open_tab, wait }
import ../helpers {
  do_work, experiment_count, hotel_opening, solve_hotel, staged, stars, store_dossier, tick,
  under_way, work_shown,
}

with test_tabs

test "each building keeps its own work, and starts with the playhead and Undo at rest" {
  tab = open_tab("/")
  tab.click("Remove Dot")
  tab.click("Jade first")
  tab.click("Run")
  wait(2s)
  tab.click("Pell & Daughters")
  wait(2s)
  expect tab.texts(css("h1")) == ["Pell & Daughters"] and tick(tab) == "Tick 0"
  expect staged(tab) == ["Bea 0: 1 to 4", "Cal 1: 7 to 3"] and tab.is_disabled("Undo")
  expect tab.texts(css(".slot b"))[..2] == ["?", "?"]

  tab.back()
  expect staged(tab) == hotel_opening[..2] and tab.texts(css(".slot b"))[1] == "Jade first"
}

test "starting over asks first" {
  tab = open_tab("/")
  tab.click("Skip to the end")
  solve_hotel(tab)
  tab.click("Stay here")
  tab.click("Start this case over")
  tab.click("Cancel")
  expect tab.count(css("nav a.solved")) == 1

  tab.click("Start this case over")
  tab.click("Start over")
  expect tab.count(css("nav a.solved")) == 0 and experiment_count(tab) == 0
  expect tab.is_disabled("Submit theory") and stars(tab) == "3 of 3 stars"
}

test "starting over erases just what its question names" {
  tab = open_tab("/?case=1234")
  store_dossier(tab, 1234, under_way)
  do_work(tab, :crossings)
  before = work_shown(tab)
  tab.click("Start this case over")
  question = tab.texts(css("dialog")).join("")
  tab.click("Start over")
  for i, (word, left) in work_shown(tab) {
    expect (word, left != before[i].1) == (word, question.contains(word))
  }
}

test "starting over brings back the opening passengers, and can't be undone" {
  tab = open_tab("/")
  for step in ["Remove Bea", "Start this case over", "Start over"] { tab.click(step) }
  expect staged(tab) == hotel_opening and tab.is_disabled("Undo")
}

test "going Back from the question of starting over erases nothing" {
  tab = open_tab("/")
  for step in ["Skip to the end", "Pell & Daughters", "Start this case over"] { tab.click(step) }
  expect tab.count(css("dialog")) == 1
  tab.back()
  wait(1s)
  expect tab.texts(css("h1")) == ["The Marlowe Hotel"] and tab.count(css("dialog")) == 0
  expect experiment_count(tab) == 1
}
