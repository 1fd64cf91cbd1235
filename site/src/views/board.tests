import test_tabs { css, open_tab }
import ../helpers { choose, open_question, stored_dossier }
import ../rules/policy { Card, Question, cards_for }

with test_tabs

test "the given habits show, and the hidden ones don't" {
  tab = open_tab("/")
  expect tab.texts(css(".slot b")) == [
    "Closest car", "?", "Turns on a dime", "Nearest stop", "Higher floor", "Stops for anyone", "?",
  ]
  expect tab.texts(css("[role=tabpanel] h3")) == ["If the cars tie for a call, which one goes?"]
  expect tab.count(css(".habit")) == 2 and tab.count(css(".habit[aria-pressed=true]")) == 0
}

test "a card takes the place of the last, and a second click puts it back" {
  tab = open_tab("/")
  choose(tab, "Waiting", "The lobby")
  tab.click("Opposite ends")
  expect tab.texts(css(".habit[aria-pressed=true] b")) == ["Opposite ends"]
  expect tab.texts(css(".slot b")).last() == "Opposite ends"
  tab.click("Opposite ends")
  expect tab.texts(css(".slot b")).last() == "?"
}

test "a given habit can't be changed" {
  tab = open_tab("/")
  open_question(tab, "Next stop")
  expect tab.texts(css(".habit[aria-pressed=true] b")) == ["Nearest stop"]
  expect tab.count(css(".habit:disabled")) == 4
}

// rulebook.stet was written from these words. If a card's meaning changes here, change it there
// too.
table words_of(card: Card) -> (Str, Str, Str) {
  :dispatch(:closest)      => ("Which car", "Closest car", "The one that's fewer floors away, busy or not.")
  :dispatch(:least_busy)   => ("Which car", "Lighter load", "The one with fewer people to fetch or deliver.")
  :dispatch(:take_turns)   => ("Which car", "Take turns", "The one that didn't get the last call. The first is a tie.")
  :dispatch(:zones)        => ("Which car", "Own turf", "Amber has floors 1 to 3, and Jade 5 to 7. Floor 4 is a tie.")
  :favorite(:amber)        => ("Tied cars", "Amber first", "Ties go to Amber, the car on the left.")
  :favorite(:jade)         => ("Tied cars", "Jade first", "Ties go to Jade, the car on the right.")
  :momentum(:finishes)     => ("Direction", "Finishes its run", "It won't choose a stop behind it while it has one ahead.")
  :momentum(:turns)        => ("Direction", "Turns on a dime", "Stops behind it count just as much as stops ahead.")
  :priority(:nearest)      => ("Next stop", "Nearest stop", "The one that's the fewest floors away.")
  :priority(:longest_wait) => ("Next stop", "Longest wait", "The stop of whoever called first, aboard or not.")
  :priority(:newest)       => ("Next stop", "Latest bell", "The stop of whoever called last, aboard or not.")
  :priority(:farthest)     => ("Next stop", "Scenic route", "The one that's the most floors away.")
  :stop_tie(:higher)       => ("Tied stops", "Higher floor", "When in doubt, it picks the upper one.")
  :stop_tie(:lower)        => ("Tied stops", "Lower floor", "When in doubt, it picks the lower one.")
  :on_the_way(:anyone)     => ("On the way", "Stops for anyone", "Any of its passengers, to get in or out.")
  :on_the_way(:same_way)   => ("On the way", "Going my way?", "Anyone getting out, and callers who are headed the same way.")
  :on_the_way(:express)    => ("On the way", "Express", "Nobody. It sails past, straight to the stop that it chose.")
  :parking(:stays)         => ("Waiting", "Stays put", "Wherever it let its last passenger out.")
  :parking(:lobby)         => ("Waiting", "The lobby", "It goes home to floor 1.")
  :parking(:middle)        => ("Waiting", "The middle", "It goes home to floor 4.")
  :parking(:ends)          => ("Waiting", "Opposite ends", "Amber goes home to floor 1, and Jade to floor 7.")
}

test "each card plays the habit that its words describe" {
  tab = open_tab("/?case=8")
  for card in Question.all.flat_map(question => cards_for(question)) {
    (slot, title, words) = words_of(card)
    choose(tab, slot, title)
    expect tab.texts(css(".habit[aria-pressed=true] > span")) == [words]
    expect stored_dossier(tab, 8)?.card(card.question()) == card
  }
}
