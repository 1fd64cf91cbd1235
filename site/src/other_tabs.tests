// What a rejection and the help do when another tab saves the same building. What that does to
// Undo is in state/staging.tests.
import test_tabs { BrowserTab, css, open_tab, wait }
import ./helpers {
  already_rules_out, choose, choose_wrong_favorite, experiment_count, open_question, run_experiment,
  stars, store_dossier, stored_dossier, submit_wrong_parking, tick, told, traced_floors,
}
import ./rules/cases
import ./rules/dossier { Dossier }
import ./rules/policy { Card }
import ./rules/schedule { Schedule, trip }
import ./inspector { amber_goes_at_1, known }
import ./views/help_buttons { cross_out, has_price, suggest }

with test_tabs

const cards_changed = "Your cards were changed in another tab."

// All that a rejection says and sketches of its schedule.
fn rejection_shown(tab: BrowserTab) -> (List<Text>, List<List<Int>>) {
  lines = [".real .car-amber", ".real .car-jade", ".theory .car-amber", ".theory .car-jade"]
  (tab.texts(css(".witnesses, .finding")), lines.map(line => traced_floors(tab, "dialog {line}")))
}

test "a rejection can't be watched while another tab has changed the cards" {
  (tab, other) = (open_tab("/"), open_tab("/"))
  submit_wrong_parking(tab)
  shown = rejection_shown(tab)
  expect not tab.is_visible(cards_changed)
  wait(1s)
  choose(other, "Waiting", "The middle")
  wait(1s)
  expect tab.is_disabled("Watch it happen") and tab.is_visible(cards_changed)
  expect rejection_shown(tab) == shown

  other.click("Stays put")
  wait(1s)
  expect not tab.is_visible(cards_changed)
  tab.click("Watch it happen")
  wait(10s)
  expect tick(tab) == "Tick 4"
}

// What another tab may leave in place of the rejected cards.
const other_hands: List<List<Card>> = [
  [:favorite(:jade), :parking(:middle)],
  [:favorite(:jade), :parking(:lobby)],
  [:favorite(:amber), :parking(:stays)],
  [:parking(:stays)],
  [],
  [:parking(:stays), :favorite(:jade)],
]

test "whatever another tab saves, and however late, only the rejected theory is ever watched" {
  set_time_limit(120s)
  (cards, is_heard) = (other_hands[each(0..other_hands.size)], each(true, false))
  tab = open_tab("/")
  submit_wrong_parking(tab)
  shown = rejection_shown(tab)
  theirs = Dossier { staged: cases.stories[0].opening, cards }
  store_dossier(tab, 1, theirs, is_heard: is_heard)
  wait(1s)
  if tab.is_enabled("Watch it happen") { tab.click("Watch it happen") }
  wait(10s)

  if cards.has(:favorite(:jade)) and cards.has(:parking(:stays)) {
    expect tick(tab) == "Tick 4" and stored_dossier(tab, 1)?.cards == cards
  } else {
    expect tick(tab) == "Tick 0" and stored_dossier(tab, 1) == theirs
    expect tab.is_disabled("Watch it happen") and tab.is_visible(cards_changed)
    expect rejection_shown(tab) == shown and tab.is_focused("Back to my theory")
  }
}

test "finding that the cards have gone saves nothing" {
  tab = open_tab("/")
  submit_wrong_parking(tab)
  tab.store(:local, "dossier/1", none, is_heard: false)
  tab.click("Watch it happen")
  expect tab.is_visible(cards_changed) and tab.stored_keys(:local).is_empty()
}

test "another tab's experiment serves, and both tabs keep their notebook and crossings" {
  (first, second) = (open_tab("/"), open_tab("/"))
  for (from, to) in [(2, 3), (6, 7), (4, 3)] { run_experiment(first, [trip(0, from, to)]) }
  wait(1s)
  second.click("Cross out cards")
  choose_wrong_favorite(second)
  before = known(second)
  second.click("Submit theory")
  expect told(second)
    == [already_rules_out(3), "Bea calls at tick 0, from 4 to 3.", amber_goes_at_1]

  second.click("Back to my theory")
  wait(1s)
  for tab in [first, second] {
    expect stars(tab) == "1 of 3 stars" and experiment_count(tab) == 3 and known(tab) == before
    expect tab.texts(css(".crossed b, .crossed small"))
      == ["Amber first", "Ruled out after experiment 3"]
  }
}

test "the inspector reads the newest notebook, even if this tab hasn't heard of it" {
  tab = open_tab("/")
  run_experiment(tab, [trip(0, 4, 3)])
  choose_wrong_favorite(tab)
  theirs = Dossier {
    staged: Schedule(),
    cards: [:favorite(:amber), :parking(:middle)],
    experiments: [Schedule.of([trip(0, 2, 3)]), Schedule.of([trip(0, 4, 7)])],
  }

  store_dossier(tab, 1, theirs, is_heard: false)
  tab.click("Submit theory")
  expect told(tab) == [already_rules_out(2), "Bea calls at tick 0, from 4 to 7.", amber_goes_at_1]
  expect experiment_count(tab) == 2
}

test "two tabs pay once for their suggestions" {
  (tab, other) = (open_tab("/?case=8"), open_tab("/?case=8"))
  open_question(tab, "Direction")
  open_question(other, "Next stop")
  tab.click(suggest)
  wait(each(0ms, 1s))
  other.click(suggest)
  wait(1s)
  for it in [tab, other] {
    expect stars(it) == "2 of 3 stars" and not has_price(it, suggest)
  }
}

test "a press for help goes by the newest save, which this tab may not have heard of" {
  opening = Schedule.of([trip(0, 1, 5), trip(2, 7, 2), trip(5, 3, 7)])
  watched = Dossier { staged: opening, experiments: [opening] }
  paid = Dossier { ..watched, help_taken: [:crossings], crossed_out: [:parking] }
  (button, ours, theirs) = each(
    (suggest, Dossier { staged: opening }, watched),
    (cross_out, watched, Dossier { staged: opening }),
    (cross_out, watched, paid),
  )

  tab = open_tab("/")
  store_dossier(tab, 1, ours)
  open_question(tab, "Waiting")
  store_dossier(tab, 1, theirs, is_heard: false)
  expect has_price(tab, button)
  tab.click(button)
  expect stored_dossier(tab, 1) == theirs and not has_price(tab, button)
}
