// The game as a whole, played through the page.
import test_tabs { css, open_tab, wait }
import ./helpers {
  choose, hotel_opening, run_experiment, stage_trips, staged, stars, suspects, tick,
}
import ./rules/cases
import ./rules/schedule { trip }
import ./views/wording { asking, face_of }

with test_tabs

test "README.md's example solves building 1, and the page says what it quotes" {
  set_time_limit(120s)
  tab = open_tab("/")
  expect tab.texts(css("h1")) == ["The Marlowe Hotel"] and staged(tab) == hotel_opening
  expect suspects(tab) == "8 of 8 policies fit what you've seen"

  tab.click("Run")
  wait(10s)
  expect tick(tab) == "Tick 18" and tab.texts(css("#real .dial-number")) == ["4", "4"]
  expect tab.is_visible("Experiment 1") and tab.texts(css(".yield")) == ["Ruled out 6"]
  expect suspects(tab) == "2 of 8 policies fit what you've seen"

  choose(tab, "Waiting", "The middle")
  expect tab.is_visible("Choose 1 more card below, and your theory will run here.")

  for step in ["Clear", "Add a passenger"] { tab.click(step) }
  tab.type("Bea's floor", "4")
  tab.press(".")
  expect tab.texts(css(".commentary span")) == ["Jade sinks to 5."]
  tab.press("e")
  expect suspects(tab) == "1 of 8 policies fits what you've seen"

  choose(tab, "Tied cars", "Amber first")
  expect tab.texts(css(".comparison"))
    == ["They part at tick 1. Amber is shut on 2, but your theory has it shut on 3."]
  tab.click("Jade first")
  expect tab.texts(css(".comparison")) == ["Your theory matches on this schedule."]

  tab.click("Submit theory")
  expect tab.has_text(css("dialog"), "Declassified") and stars(tab) == "3 of 3 stars"
  expect tab.texts(css(".tally")) == ["The Marlowe Hotel, solved with 0 rejected theories."]
  tab.click("Next building")
  expect tab.texts(css("h1")) == ["Pell & Daughters"]
}

test "a call in the tick when a car empties comes too soon for it to forget its direction" {
  (called, amber) = each((3, "Amber rises to 4."), (4, "Amber opens on 2."))
  tab = open_tab("/?case=4")
  stage_trips(tab, [trip(0, 2, 3), trip(called, 2, 1), trip(called, 4, 7)])
  tab.type("Tick", "{called + 1}")
  expect tab.has_text(css(".commentary"), amber)
}

test "the longest wait that's known, which README.md gives, is 62 ticks" {
  tab = open_tab("/?case=2210")
  run_experiment(tab, [
    trip(1, 7, 1), trip(8, 6, 1), trip(11, 1, 7), trip(7, 7, 3), trip(1, 5, 1), trip(8, 2, 7),
  ])

  expect tick(tab) == "Tick 71" and suspects(tab) == "2 of 1,536 policies fit what you've seen"
  expect tab.texts(css("li.guest-fay small")) == ["Waited 62 ticks for Jade, out at tick 68"]
}

test "random use breaks nothing" {
  set_time_limit(120s)
  tab = open_tab(each("/", "/?case=8"))
  tab.run_random_steps(120)
}

test "every story can be solved with the cards on the page, and leads to the next" {
  set_time_limit(120s)
  tab = open_tab("/")
  for story in cases.stories {
    expect tab.texts(css("h1")) == [story.name]
    for question in story.hidden {
      choose(tab, asking(question).label, face_of(story.real.card(question)).title)
    }

    tab.click("Submit theory")
    tab.click(if story.number < 8 { "Next building" } else { "Try a random tower" })
  }

  expect tab.count(css("nav a.solved")) == 8 and tab.count(css("dialog")) == 0
  expect suspects(tab) == "1,536 of 1,536 policies fit what you've seen"
}
