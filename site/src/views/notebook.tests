import test_tabs { BrowserTab, css, open_tab, wait }
import ../helpers {
  choose, experiment_count, hotel_opening, marked_ticks, open_long_replay, open_with_theory,
  run_experiment, staged, suspects, tick, traced_floors,
}
import ../rules/cases
import ../rules/schedule { trip }

with test_tabs

test "an experiment counts once it has been watched to the end, and only once" {
  tab = open_tab("/")
  tab.click("Run")
  wait(8s)
  expect suspects(tab) == "8 of 8 policies fit what you've seen"
  wait(2s)
  expect suspects(tab) == "2 of 8 policies fit what you've seen"
  expect tab.attribute(css(".bar div"), "style") == "width: 67%;"
  tab.click("Replay")
  wait(10s)
  expect tab.texts(css(".yield")) == ["Ruled out 6"]
}

test "an experiment is kept when the real replay ends, though the theory's goes on" {
  set_time_limit(120s)
  tab = open_tab("/")
  tab.click("Amber first")
  choose(tab, "Waiting", "The lobby")
  for now in 1..=21 {
    tab.click("Forward one tick")
    expect tick(tab) == "Tick {now}"
    expect tab.texts(css(".run")) == [if now < 21 { "Run" } else { "Replay" }]
    if now < 18 {
      expect experiment_count(tab) == 0 and suspects(tab) == "8 of 8 policies fit what you've seen"
    } else {
      expect tab.texts(css(".yield, .fit")) == ["Ruled out 6", "Parts at tick 11"]
      expect suspects(tab) == "2 of 8 policies fit what you've seen"
    }
  }
}

test "each entry says what it ruled out, and whether the theory explains it" {
  tab = open_tab("/")
  tab.click("Skip to the end")
  for floor in [1, 4] { run_experiment(tab, [trip(0, floor, 2)]) }

  expect suspects(tab) == "1 of 8 policies fits what you've seen"
  expect tab.texts(css(".yield")) == ["Ruled out 1", "Nothing new", "Ruled out 6"]
  expect tab.count(css(".fit")) == 0

  tab.click("Amber first")
  choose(tab, "Waiting", "The middle")
  expect tab.texts(css(".fit")) == ["Parts at tick 1", "Fits your theory", "Fits your theory"]
  expect traced_floors(tab, "li:first-child .sketch .real .car-jade") == [6, 5, 4, 4, 3, 2, 2, 3, 4]
  expect traced_floors(tab, "li:first-child .sketch .theory .car-jade") == List.filled(9, 6)
}

test "an entry goes back on the timeline, played out" {
  tab = open_tab("/")
  tab.click("Skip to the end")
  tab.click("Clear")
  tab.click(css("b", text: "Experiment 1"))
  expect staged(tab) == hotel_opening and tick(tab) == "Tick 18"
}

test "a later building has its own count, which another building's experiments leave alone" {
  tab = open_tab("/?case=7")
  tab.click("Skip to the end")
  expect suspects(tab) == "48 of 256 policies fit what you've seen"

  tab.click("The Ministry of Elevators")
  expect suspects(tab) == "1,536 of 1,536 policies fit what you've seen"
  run_experiment(tab, [trip(0, 4, 1)])
  expect suspects(tab) == "576 of 1,536 policies fit what you've seen"
  expect tab.texts(css(".yield")) == ["Ruled out 960"]

  tab.click("First Provident Trust")
  run_experiment(tab, [trip(0, 4, 1)])
  expect suspects(tab) == "32 of 256 policies fit what you've seen"
  expect tab.texts(css(".yield")) == ["Ruled out 16", "Ruled out 208"]
}

test "an entry says how the theory parts, as the stage does, for as long as the cards make it so" {
  tab = open_with_theory(2, cases.numbered(2).real, trips: List.filled(2, trip(0, 4, 5)))
  choose(tab, "Tied cars", "Jade first")
  tab.click("Skip to the end")
  difference = "Bea is in Amber, but your theory has Bea in Jade."
  expect tab.texts(css(".fit, .difference")) == ["Parts at tick 3", difference]
  expect marked_ticks(tab, "li") == [3]
  expect tab.texts(css(".comparison")) == ["They part at tick 3. {difference}"]

  tab.click("Amber first")
  expect tab.texts(css(".fit, .difference")) == ["Fits your theory"]
  expect marked_ticks(tab, "li").is_empty()
  tab.click("Jade first")
  choose(tab, "Which car", "Closest car")
  expect tab.texts(css(".fit, .difference"))
    == ["Parts at tick 1", "Amber is shut on 3, but your theory has it shut on 2."]
  expect marked_ticks(tab, "li") == [1]
  tab.click("Closest car")
  expect tab.texts(css(".fit, .difference")).is_empty() and marked_ticks(tab, "li").is_empty()
}

// How far it is from the lobby to the top floor, in the only entry's sketch.
fn sketch_height(tab: BrowserTab) -> F64 {
  floors = tab.bounding_boxes(css(".sketch .floor"))
  expect floors.size == 7
  floors[0].y - floors[6].y
}

test "a long replay's sketch is as tall as a short one's, and all of it is in its entry" {
  set_time_limit(120s)
  width = each(390, 1280)
  short = open_with_theory(2, cases.numbered(2).real, trips: List.filled(2, trip(0, 4, 5)))
  short.click("Skip to the end")
  short.resize(width, 760)
  full_height = sketch_height(short)
  short.close()

  tab = open_long_replay()
  tab.resize(width, 760)
  expect (sketch_height(tab) - full_height).abs() < 0.1 and full_height > 80.0
  expect marked_ticks(tab, "li") == [9]
  expect tab.texts(css(".difference")) == ["Amber is shut on 4, but your theory has it shut on 2."]
  (sketch, lines) = (tab.bounding_box(css(".sketch")), tab.bounding_box(css(".sketch .real")))
  expect sketch.x <= lines.x and lines.x + lines.width <= sketch.x + sketch.width
}
