import test_tabs { css, open_tab, wait }
import ../helpers { choose, hotel_opening, open_question, staged, stars, submit_wrong_parking }

with test_tabs

test "half a theory can't be submitted" {
  tab = open_tab("/")
  tab.click("Jade first")
  expect tab.is_disabled("Submit theory")
}

test "a dismissed rejection leaves the timeline alone, and stays in the notebook" {
  tab = open_tab("/")
  submit_wrong_parking(tab)
  tab.press("escape")
  expect staged(tab) == hotel_opening and tab.texts(css(".fit")) == ["Parts at tick 4"]
}

test "a wrong theory costs one star, however often it's sent" {
  tab = open_tab("/")
  expect stars(tab) == "3 of 3 stars"
  submit_wrong_parking(tab)
  tab.reload()
  tab.click("Submit theory")
  tab.click("Back to my theory")
  expect stars(tab) == "2 of 3 stars"

  choose(tab, "Waiting", "The middle")
  tab.click("Submit theory")
  expect tab.texts(css(".tally")) == ["The Marlowe Hotel, solved with 1 rejected theory."]
}

test "closing Declassified puts the focus on Read the policy" {
  tab = open_tab("/")
  tab.press_in("Jade first", "enter")
  open_question(tab, "Waiting")
  tab.press_in("The middle", "enter")
  tab.press_in("Submit theory", "enter")
  tab.press("escape")
  expect tab.is_focused("Read the policy")
  tab.press("enter")
  tab.press_in("Stay here", "enter")
  expect tab.is_focused("Read the policy")
}

// A dialog, what another tab does while it's open, and where the focus belongs once it has closed.
data Visit { opener: Text, waiting: Text, meanwhile: List<Text> = [], closer: Text, focus: Text }

const visits: List<Visit> = [
  Visit { opener: "How to play", waiting: "Stays put", closer: "Got it", focus: "How to play" },
  Visit {
    opener: "Start this case over",
    waiting: "Stays put",
    closer: "Cancel",
    focus: "Start this case over",
  },
  Visit {
    opener: "Submit theory",
    waiting: "The middle",
    closer: "Stay here",
    focus: "Read the policy",
  },
  Visit {
    opener: "Submit theory",
    waiting: "Stays put",
    closer: "Back to my theory",
    focus: "Submit theory",
  },
  Visit {
    opener: "Submit theory",
    waiting: "Stays put",
    meanwhile: ["The middle", "Submit theory"],
    closer: "Back to my theory",
    focus: "Read the policy",
  },
  // "Submit theory" is disabled once a card has gone, so the focus goes to the cards.
  Visit {
    opener: "Submit theory",
    waiting: "Stays put",
    meanwhile: ["Stays put"],
    closer: "Back to my theory",
    focus: "Waiting ? 1 of 4 left",
  },
  Visit {
    opener: "Submit theory",
    waiting: "The middle",
    meanwhile: ["Start this case over", "Start over"],
    closer: "Stay here",
    focus: "Waiting ? 4 of 4 left",
  },
]

test "however a dialog is dismissed, the focus goes to what opened it or to what took its place" {
  set_time_limit(120s)
  visit = visits[each(0..visits.size)]
  (tab, other) = (open_tab("/"), open_tab("/"))
  tab.click("Jade first")
  choose(tab, "Waiting", visit.waiting)
  tab.press_in(visit.opener, "enter")
  wait(1s)
  open_question(other, "Waiting")
  for step in visit.meanwhile { other.click(step) }
  wait(1s)

  tab.press_in(visit.closer, each("escape", "enter"))
  expect tab.count(css("dialog")) == 0 and tab.is_focused(visit.focus)
}
