import test_tabs { BrowserTab, css, open_tab, wait }
import ../helpers {
  choose, experiment_count, hotel_opening, open_question, run_experiment, solve_hotel, staged,
  stars, suspects, tick,
}
import ../rules/policy { Question }
import ../rules/schedule { trip }
import ./wording { asking }

with test_tabs

// What the hidden questions' tabs say is left, in order.
fn left(tab: BrowserTab) -> List<Text> { tab.texts(css(".slot .left")) }

pub const suggest = "Suggest an experiment"
pub const cross_out = "Cross out cards"

pub fn has_price(tab: BrowserTab, button: Str) -> Bool {
  tab.has_text(css("button[aria-label='{button}']"), "Costs a star")
}

// Opens a question, and gives each of its crossed-out cards with what it says.
fn crossings(tab: BrowserTab, question: Str) -> List<Text> {
  open_question(tab, question)
  reasons = tab.texts(css(".habit small"))
  titles = tab.texts(css(".crossed b"))
  expect titles.size == reasons.size
  List.filled_by(titles.size, i => "{titles[i]}: {reasons[i]}")
}

// The stars in "Declassified", and what it says of help.
fn declassified(tab: BrowserTab) -> (Text, List<Text>) {
  score = tab.attribute(css("dialog .stars"), "aria-label") else panic("the stars have no label")
  (score, tab.texts(css("dialog .help-taken")))
}

test "each hidden question says how many of its cards are left, for free" {
  tab = open_tab("/")
  expect left(tab) == ["2 of 2 left", "4 of 4 left"] and tab.count(css(".given .left")) == 0
  expect tab.count(css(".settled")) == 0
  tab.click("Skip to the end")
  expect left(tab) == ["2 of 2 left", "1 of 4 left"] and stars(tab) == "3 of 3 stars"
  expect tab.texts(css(".settled small")) == ["Waiting"]
}

test "what's left follows the notebook, and looks the same whichever card is chosen" {
  tab = open_tab("/?case=8")
  run_experiment(tab, [trip(0, 2, 1)])
  run_experiment(tab, [trip(0, 5, 2)])
  choose(tab, "Tied cars", each("Amber first", "Jade first"))
  expect suspects(tab) == "192 of 1,536 policies fit what you've seen"
  expect left(tab) == [
    "2 of 4 left", "1 of 2 left", "2 of 2 left", "4 of 4 left", "2 of 2 left", "3 of 3 left",
    "2 of 4 left",
  ]
  expect tab.texts(css(".settled small")) == ["Tied cars"]
}

test "a suggestion costs a star once, waits to be run, and can be undone" {
  tab = open_tab("/")
  tab.click("Skip to the end")
  expect has_price(tab, suggest)
  tab.click(suggest)
  wait(5s)
  expect staged(tab) == ["Bea 0: 4 to 3"] and tick(tab) == "Tick 0" and stars(tab) == "2 of 3 stars"
  expect experiment_count(tab) == 1 and suspects(tab) == "2 of 8 policies fit what you've seen"
  expect tab.is_visible("Staged 1 passenger. Watch the replay to the end.")

  tab.click("Undo")
  expect staged(tab) == hotel_opening and stars(tab) == "2 of 3 stars"
  expect not has_price(tab, suggest)
  tab.click(suggest)
  expect staged(tab) == ["Bea 0: 4 to 3"] and stars(tab) == "2 of 3 stars"

  tab.click("Skip to the end")
  expect suspects(tab) == "1 of 8 policies fits what you've seen" and left(tab)[0] == "1 of 2 left"
  solve_hotel(tab)
  expect declassified(tab) == ("2 of 3 stars", ["Help taken: suggestions."])
}

test "a second press rewinds the replay, and one Undo is still enough" {
  tab = open_tab("/")
  for step in [suggest, "Run"] { tab.click(step) }
  wait(1100ms)
  tab.click(suggest)
  wait(5s)
  expect tick(tab) == "Tick 0"
  tab.click("Undo")
  expect staged(tab) == hotel_opening
}

test "a settled question has no suggestion and no price, and says why" {
  tab = open_tab("/")
  open_question(tab, "Waiting")
  expect tab.is_enabled(suggest)
  tab.click("Skip to the end")
  expect tab.is_disabled(suggest) and not has_price(tab, suggest)
  expect tab.is_visible("This question is settled: only one card is left.")
  tab.press_in(suggest, "enter")
  expect staged(tab) == hotel_opening and stars(tab) == "3 of 3 stars"
}

fn seven_suggestions(tab: BrowserTab) -> List<List<Text>> {
  Question.all.map(question => {
    open_question(tab, asking(question).label)
    tab.click(suggest)
    staged(tab)
  })
}

test "buildings that have looked alike get the same suggestions, whatever the cards" {
  set_time_limit(120s)
  (ministry, tower) = (open_tab("/?case=8"), open_tab("/?case=1009"))
  first = seven_suggestions(ministry)
  expect seven_suggestions(tower) == first and seven_suggestions(open_tab("/?case=1000")) == first
  expect Set.of(first).size == 7

  for tab in [ministry, tower] {
    run_experiment(tab, [trip(0, 2, 1)])
    expect suspects(tab) == "864 of 1,536 policies fit what you've seen"
  }

  choose(ministry, "Which car", "Own turf")
  choose(tower, "Tied stops", "Higher floor")
  expect seven_suggestions(tower) == seven_suggestions(ministry)
}

test "by keyboard, the button keeps the focus until the question is settled, and after" {
  tab = open_tab("/")
  tab.press_in(suggest, each("enter", "space"))
  expect tab.is_focused(suggest)
  tab.press("e")
  wait(1s)
  expect tab.is_disabled(suggest) and tab.is_focused(suggest)
}

test "only hidden questions offer help, and nothing is crossed out until that's asked for" {
  tab = open_tab("/")
  for question in ["Which car", "Direction", "Next stop", "Tied stops", "On the way"] {
    open_question(tab, question)
    expect not tab.is_visible(suggest) and not tab.is_visible(cross_out)
  }

  for question in ["Tied cars", "Waiting"] {
    open_question(tab, question)
    expect tab.is_visible(suggest) and tab.is_disabled(cross_out) and not has_price(tab, cross_out)
    expect tab.is_visible("All of these cards are left, so there's none to cross out.")
    tab.press_in(cross_out, "enter")
  }

  tab.click("Skip to the end")
  expect crossings(tab, "Waiting") == [] and stars(tab) == "3 of 3 stars"
  expect tab.is_enabled(cross_out) and has_price(tab, cross_out)
}

test "crossings follow the notebook for the questions that were asked, and cost one star" {
  tab = open_tab("/?case=8")
  run_experiment(tab, [trip(0, 2, 1)])
  expect suspects(tab) == "864 of 1,536 policies fit what you've seen"
  expect left(tab).last() == "3 of 4 left"
  open_question(tab, "Waiting")
  tab.click(cross_out)
  expect crossings(tab, "Waiting") == ["The middle: Ruled out after experiment 1"]
  expect stars(tab) == "2 of 3 stars"

  run_experiment(tab, [trip(0, 5, 2)])
  waiting = crossings(tab, "Waiting")
  expect waiting
    == ["Stays put: Ruled out after experiment 2", "The middle: Ruled out after experiment 1"]
  expect crossings(tab, "Tied cars") == [] and crossings(tab, "Which car") == []
  expect not has_price(tab, cross_out) and has_price(tab, suggest)
  tab.click(cross_out)
  for _ in 0..2 {
    expect crossings(tab, "Which car")
      == ["Closest car: Ruled out after experiment 2", "Own turf: Ruled out after experiment 2"]
    expect crossings(tab, "Waiting") == waiting and crossings(tab, "Tied cars") == []
    expect left(tab)[..2] == ["2 of 4 left", "1 of 2 left"] and stars(tab) == "2 of 3 stars"
    tab.reload()
  }
}

test "a crossed-out card tells a screen reader why, and can still be chosen and submitted" {
  tab = open_tab("/")
  for step in ["Skip to the end", "Jade first"] { tab.click(step) }
  open_question(tab, "Waiting")
  tab.press_in(cross_out, "enter")
  expect tab.is_focused(cross_out)
  expect tab.texts(css(".help-kind [role=status]"))[1]
    == "3 cards are crossed out. The crossings follow your notebook."
  expect tab.attribute("The lobby", "aria-description")
    == "Ruled out after experiment 1. It goes home to floor 1."

  for step in ["The lobby", "Submit theory"] { tab.click(step) }
  expect tab.is_visible("Watch it happen") and stars(tab) == "1 of 3 stars"
}

test "suggestions settle Tied stops, and starting over erases all help" {
  tab = open_tab("/?case=8")
  open_question(tab, "Tied stops")
  for _ in 0..5 {
    if tab.is_disabled(suggest) { break }
    for step in [suggest, "Skip to the end"] { tab.click(step) }
    expect tab.texts(css(".yield"))[0].starts_with("Ruled out")
  }

  expect left(tab)[4] == "1 of 2 left" and stars(tab) == "2 of 3 stars"
  tab.click(cross_out)
  expect tab.texts(css(".crossed b")) == ["Higher floor"] and stars(tab) == "1 of 3 stars"

  for step in ["Start this case over", "Start over"] { tab.click(step) }
  expect stars(tab) == "3 of 3 stars" and left(tab)[4] == "2 of 2 left" and has_price(tab, suggest)
  run_experiment(tab, [trip(0, 2, 1)])
  expect Question.all.all(question => crossings(tab, asking(question).label) == [])
}

test "help adds to the cost of a rejection, and on the last star it's free but still named" {
  tab = open_tab("/")
  tab.click("Jade first")
  choose(tab, "Waiting", "Stays put")
  for step in ["Submit theory", "Back to my theory"] { tab.click(step) }
  expect stars(tab) == "2 of 3 stars" and has_price(tab, cross_out)
  tab.click(cross_out)
  expect crossings(tab, "Waiting")
    == ["Stays put", "The lobby", "Opposite ends"].map(it => "{it}: Ruled out after experiment 1")
  expect tab.texts(css(".habit[aria-pressed=true] b")) == ["Stays put"]
  expect stars(tab) == "1 of 3 stars"

  open_question(tab, "Tied cars")
  expect tab.is_enabled(suggest) and not has_price(tab, suggest)
  tab.click(suggest)
  choose(tab, "Waiting", "The middle")
  tab.click("Submit theory")
  expect declassified(tab) == ("1 of 3 stars", ["Help taken: suggestions and crossed-out cards."])
}

test "crossing out alone is named, and a suggestion after solving isn't added to it" {
  tab = open_tab("/")
  tab.click("Skip to the end")
  open_question(tab, "Waiting")
  tab.click(cross_out)
  solve_hotel(tab)
  tab.click("Stay here")
  open_question(tab, "Tied cars")
  for step in [suggest, "Read the policy"] { tab.click(step) }
  expect declassified(tab) == ("2 of 3 stars", ["Help taken: crossed-out cards."])
}

test "help is free once the case is solved, and doesn't count as taken" {
  tab = open_tab("/")
  solve_hotel(tab)
  tab.click("Stay here")
  expect tab.is_enabled(suggest) and not has_price(tab, suggest)
  for step in [suggest, "Skip to the end"] { tab.click(step) }
  expect tab.is_enabled(cross_out) and not has_price(tab, cross_out)
  tab.click(cross_out)
  tab.reload()
  expect crossings(tab, "Waiting").size == 3
  expect tab.is_visible("The Marlowe Hotel, solved with 3 of 3 stars")
  tab.click("Read the policy")
  expect declassified(tab) == ("3 of 3 stars", [])
}
