// Which schedule a rejection shows: an experiment from the notebook, or else a fresh one.
import test_tabs { BrowserTab, css, open_tab, wait }
import ./helpers {
  already_rules_out, choose, choose_wrong_favorite, experiment_count, marked_ticks, open_question,
  open_with_theory, run_experiment, sketched, stage_trips, staged, stars, submit_wrong_parking,
  suspects, tick, told,
}
import ./rules/cases
import ./rules/policy { Card }
import ./rules/schedule { Trip, trip }

with test_tabs

const inspector_tried =
  "The inspector tried your theory on this schedule, which is now in your notebook."

// The count, the cards left, the open question's crossings and the notebook's entries.
pub fn known(tab: BrowserTab) -> List<Text> {
  tab.texts(css(".suspects p, .slot .left, .habit small, [aria-label=Notebook] li"))
}

pub const amber_goes_at_1 = "At tick 1, Amber is shut on 2, but your theory has it shut on 3."

test "a theory that the notebook rules out is rejected with that experiment, for a star" {
  tab = open_tab("/")
  run_experiment(tab, [trip(0, 4, 3)])
  choose_wrong_favorite(tab)
  tab.click("Submit theory")
  expect told(tab) == [already_rules_out(1), "Bea calls at tick 0, from 4 to 3.", amber_goes_at_1]
  expect sketched(tab, ".real", 1) == "Amber shut on 2, Jade shut on 5"
  expect sketched(tab, ".theory", 1) == "Amber shut on 3, Jade shut on 6"
  expect marked_ticks(tab, "dialog") == [1]
  expect stars(tab) == "2 of 3 stars" and experiment_count(tab) == 1

  tab.reload()
  expect stars(tab) == "2 of 3 stars" and experiment_count(tab) == 1
  for step in ["Jade first", "Submit theory"] { tab.click(step) }
  expect tab.attribute(css("dialog .stars"), "aria-label") == "2 of 3 stars"
  expect tab.texts(css(".tally")) == ["The Marlowe Hotel, solved with 1 rejected theory."]
}

test "the lowest experiment that can serve is named, and can be watched and undone" {
  tab = open_tab("/")
  run_experiment(tab, [trip(0, 2, 3)])
  run_experiment(tab, [trip(0, 4, 3)])
  tab.click("Amber first")
  choose(tab, "Waiting", "Stays put")
  expect tab.texts(css(".fit")) == ["Parts at tick 1", "Parts at tick 4"]
  tab.click("Submit theory")
  expect told(tab) == [
    already_rules_out(1),
    "Bea calls at tick 0, from 2 to 3.",
    "At tick 4, Amber is shut on 4, but your theory has it shut on 3.",
  ]

  tab.click("Watch it happen")
  wait(10s)
  expect staged(tab) == ["Bea 0: 2 to 3"] and tick(tab) == "Tick 4" and not tab.is_visible("Pause")
  tab.click("Undo")
  expect staged(tab) == ["Bea 0: 4 to 3"]

  for step in ["The middle", "Submit theory"] { tab.click(step) }
  expect told(tab) == [already_rules_out(2), "Bea calls at tick 0, from 4 to 3.", amber_goes_at_1]
  expect stars(tab) == "1 of 3 stars" and experiment_count(tab) == 2
}

test "an experiment that fits never serves, but an earlier rejection's does" {
  tab = open_tab("/")
  run_experiment(tab, [trip(0, 2, 3)])
  choose_wrong_favorite(tab)
  expect tab.texts(css(".fit")) == ["Fits your theory"]
  expect tab.texts(css(".slot .left"))[0] == "2 of 2 left"
  for source in [Text(inspector_tried), already_rules_out(2)] {
    tab.click("Submit theory")
    expect told(tab) == [source, "Bea calls at tick 0, from 4 to 6.", amber_goes_at_1]
    tab.click("Back to my theory")
    expect stars(tab) == "2 of 3 stars" and experiment_count(tab) == 2
    expect suspects(tab) == "1 of 8 policies fits what you've seen"
  }
}

test "passengers who haven't been watched to the end don't serve" {
  tab = open_tab("/")
  stage_trips(tab, [trip(0, 2, 3)])
  for _ in 0..each(0, 3) { tab.click("Forward one tick") }
  submit_wrong_parking(tab)
  expect told(tab) == [
    inspector_tried,
    "Bea calls at tick 0, from 2 to 1.",
    "At tick 4, Amber is shut on 2, but your theory has it shut on 1.",
  ]
  expect experiment_count(tab) == 1
}

test "an experiment's passengers keep their own names" {
  tab = open_tab("/")
  stage_trips(tab, [trip(0, 2, 3), trip(1, 4, 3)])
  for step in ["Remove Bea", "Skip to the end"] { tab.click(step) }
  choose_wrong_favorite(tab)
  tab.click("Submit theory")
  expect told(tab) == [
    already_rules_out(1),
    "Cal calls at tick 1, from 4 to 3.",
    "At tick 2, Amber is shut on 2, but your theory has it shut on 3.",
  ]
}

test "a suggestion serves with all of its passengers, and gives nothing new away" {
  set_time_limit(120s)
  tab = open_tab("/?case=8")
  open_question(tab, "Tied stops")
  for step in ["Suggest an experiment", "Skip to the end"] { tab.click(step) }
  for (question, card) in [
    ("Which car", "Take turns"),
    ("Tied cars", "Amber first"),
    ("Direction", "Finishes its run"),
    ("Next stop", "Longest wait"),
    ("Tied stops", "Higher floor"),
    ("On the way", "Going my way?"),
    ("Waiting", "The lobby"),
  ] {
    choose(tab, question, card)
  }

  before = known(tab)
  tab.click("Submit theory")
  expect told(tab) == [
    already_rules_out(1),
    "Bea calls at tick 0, from 3 to 4.",
    "Cal calls at tick 0, from 5 to 6.",
    "Dot calls at tick 0, from 2 to 1.",
    "At tick 2, Amber is shut on 1, but your theory has it shut on 3.",
  ]

  tab.click("Back to my theory")
  expect stars(tab) == "1 of 3 stars" and known(tab) == before
  expect suspects(tab) == "144 of 1,536 policies fit what you've seen"
}

test "an entry that parts late, in a crowd or in doors alone leaves the rejection as it was" {
  set_time_limit(120s)
  (mistake, trips, parts): (Card, List<Trip>, Text) = each(
    (:parking(:lobby), [trip(0, 1, 5), trip(2, 7, 2), trip(5, 3, 7)], "Parts at tick 11"),
    (:favorite(:amber), List.filled(4, trip(0, 4, 3)), "Parts at tick 1"),
    (:favorite(:amber), [trip(0, 1, 7), trip(0, 4, 2), trip(0, 6, 5)], "Parts at tick 5"),
  )

  theory = cases.numbered(1).real.playing(mistake)
  unwatched = open_with_theory(1, theory)
  unwatched.click("Submit theory")
  usual = told(unwatched)
  unwatched.close()

  tab = open_with_theory(1, theory, trips: trips)
  tab.click("Skip to the end")
  expect tab.texts(css(".fit")) == [parts]
  tab.click("Submit theory")
  expect told(tab) == usual and usual[0] == inspector_tried and experiment_count(tab) == 2
}
