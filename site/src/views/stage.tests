import test_tabs { css, open_tab }
import ../helpers { choose, open_with_theory, picture, tick, tower, traced_floors }
import ../rules/cases { CaseNumber }
import ../rules/policy { Card }
import ../rules/schedule { Trip, trip }

with test_tabs

test "the theory only runs once it's whole" {
  tab = open_tab("/")
  expect tab.is_visible("Choose 2 more cards below, and your theory will run here.")
  tab.click("Jade first")
  expect tab.is_visible("Choose 1 more card below, and your theory will run here.")
  expect tab.count(css("#timeline .theory")) == 0
  choose(tab, "Waiting", "The lobby")
  expect tab.count(css(".vacancy")) == 0 and tab.count(css("#timeline .theory")) == 1
}

test "a wrong theory parts from the real thing, which is pointed out when it happens" {
  tab = open_tab("/")
  tab.click("Jade first")
  choose(tab, "Waiting", "The lobby")
  tab.type("Tick", "10")
  expect tab.texts(css(".comparison")) == [""] and tab.count(css(".parting")) == 0

  // Jade lets Cal out on 2 at tick 10, and then heads for the middle and not the lobby.
  tab.type("Tick", "12")
  expect tab.texts(css(".comparison"))
    == ["They part at tick 11. Jade is shut on 3, but your theory has it shut on 1."]
  expect tab.attribute(css(".parting"), "x") == "352"
  expect traced_floors(tab, "#timeline .real .car-jade")[10..] == [2, 3, 4]
  expect traced_floors(tab, "#timeline .theory .car-jade")[10..] == [2, 1, 1]
  expect tower(tab, "#real").contains("Jade is shut on 4.")
  expect tower(tab, "#theory").contains("Jade is shut on 1.")

  tab.click("They part at tick 11.")
  expect tick(tab) == "Tick 11"
}

test "at the end, another card shows its whole replay at once" {
  tab = open_tab("/")
  tab.click("Amber first")
  choose(tab, "Waiting", "The middle")
  tab.click("Skip to the end")
  expect tick(tab) == "Tick 18" and tab.is_visible("Your theory matches on this schedule.")
  tab.click("The lobby")
  expect tab.value("Tick") == "21"
  expect tick(tab) == "Tick 21" and not tab.is_visible("Your theory matches on this schedule.")
}

// A theory with one wrong card, and a schedule on which it parts from the real thing.
data SubtleTheory {
  case: CaseNumber,
  mistake: Card,
  trips: List<Trip>,
  tick: Size,
  finding: Text,
  real: Text,
  theory: Text,
}

// The differences that a judge could name, but that today's probes never need: the cars are on the
// same floors, and only Jade's doors or the passengers give the theory away.
const subtle_theories: List<SubtleTheory> = [
  SubtleTheory {
    case: 1,
    mistake: :favorite(:amber),
    trips: [trip(0, 1, 7), trip(0, 4, 2), trip(0, 6, 5)],
    tick: 5,
    finding: "Jade is open on 4, but your theory has it shut on 4.",
    real: "Amber shut on 4, Jade open on 4, Bea in Amber, Cal in Jade, Dot out on 5",
    theory: "Amber shut on 4, Jade shut on 4, Bea in Amber, Cal waiting on 4, Dot out on 5",
  },
  SubtleTheory {
    case: 1767,
    mistake: :dispatch(:zones),
    trips: [trip(0, 4, 6), trip(0, 6, 5), trip(1, 7, 2)],
    tick: 6,
    finding: "Jade is shut on 7, but your theory has it open on 7.",
    real: "Amber open on 6, Jade shut on 7, Bea out on 6, Cal out on 5, Dot waiting on 7",
    theory: "Amber open on 6, Jade open on 7, Bea out on 6, Cal out on 5, Dot in Jade",
  },
  SubtleTheory {
    case: 2,
    mistake: :favorite(:jade),
    trips: [trip(0, 2, 1), trip(0, 2, 6)],
    tick: 1,
    finding: "Bea is in Amber, but your theory has Bea waiting on 2.",
    real: "Amber open on 2, Jade shut on 5, Bea in Amber, Cal waiting on 2",
    theory: "Amber open on 2, Jade shut on 5, Bea waiting on 2, Cal in Amber",
  },
  SubtleTheory {
    case: 2,
    mistake: :favorite(:jade),
    trips: [trip(0, 6, 3), trip(0, 6, 4)],
    tick: 1,
    finding: "Bea is waiting on 6, but your theory has Bea in Jade.",
    real: "Amber shut on 3, Jade open on 6, Bea waiting on 6, Cal in Jade",
    theory: "Amber shut on 3, Jade open on 6, Bea in Jade, Cal waiting on 6",
  },
  SubtleTheory {
    case: 2,
    mistake: :favorite(:jade),
    trips: [trip(0, 4, 5), trip(0, 4, 6)],
    tick: 3,
    finding: "Bea is in Amber, but your theory has Bea in Jade.",
    real: "Amber open on 4, Jade open on 4, Bea in Amber, Cal in Jade",
    theory: "Amber open on 4, Jade open on 4, Bea in Jade, Cal in Amber",
  },
]

test "a difference in doors or passengers alone is told, and shows in the towers" {
  set_time_limit(120s)
  subtle = subtle_theories[each(0..subtle_theories.size)]
  theory = cases.numbered(subtle.case).real.playing(subtle.mistake)
  tab = open_with_theory(subtle.case, theory, trips: subtle.trips)
  tab.type("Tick", "{subtle.tick - 1}")
  expect picture(tab, "#real") == picture(tab, "#theory") and tab.count(css(".parting")) == 0

  tab.click("Forward one tick")
  expect tab.texts(css(".comparison")) == ["They part at tick {subtle.tick}. {subtle.finding}"]
  expect tab.count(css(".parting")) == 1 and tab.count(css("#theory.parted")) == 1
  expect picture(tab, "#real") == subtle.real
  expect picture(tab, "#theory") == subtle.theory
}

test "a newcomer is told what to do, until they've run an experiment" {
  tab = open_tab("/")
  expect tab.is_visible("Why did the elevator do that?")
  tab.click("Skip to the end")
  tab.click("Back one tick")
  tab.reload()
  expect not tab.is_visible("Why did the elevator do that?")
}
