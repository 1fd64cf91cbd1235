import test_tabs { BrowserTab, css, open_tab, wait }
import ../helpers {
  marked_ticks, open_with_theory, picture, sketched, staged, submit_wrong_parking, tick, tower,
  traced_floors,
}
import ../rules/cases { CaseNumber }
import ../rules/policy { Card }

with test_tabs

test "a rejection gives a short schedule, and plays it up to the difference" {
  tab = open_tab("/")
  submit_wrong_parking(tab)
  expect tab.texts(css(".witnesses li")) == ["Bea calls at tick 0, from 2 to 1."]
  expect tab.texts(css(".finding"))
    == ["At tick 4, Amber is shut on 2, but your theory has it shut on 1."]
  expect traced_floors(tab, "dialog .real .car-amber") == [2, 2, 1, 1, 2, 3, 4]
  expect traced_floors(tab, "dialog .theory .car-amber") == [2, 2, 1, 1, 1, 1, 1]

  tab.click("Watch it happen")
  wait(10s)
  expect staged(tab) == ["Bea 0: 2 to 1"] and tick(tab) == "Tick 4"
  expect tower(tab, "#real").contains("Amber is shut on 2.")
  expect tower(tab, "#theory").contains("Amber is shut on 1.")

  tab.click("Run")
  wait(10s)
  expect tick(tab) == "Tick 6"
}

// A theory that's right apart from its `mistakes`, and all that its rejection should show.
pub data WrongTheory {
  tower: CaseNumber,
  mistakes: List<Card>,
  witnesses: List<Text>,
  tick: Size,
  finding: Text,
  real: Text,
  theory: Text,
}

// Trying every pair of policies showed that the judge names a car's floor, with the doors open in
// either tower or in neither, or else Amber's doors. stage.tests has the other kinds of difference.
pub const wrong_theories: List<WrongTheory> = [
  WrongTheory {
    tower: 2386,
    mistakes: [:parking(:stays)],
    witnesses: ["Bea calls at tick 0, from 6 to 5."],
    tick: 4,
    finding: "Jade is shut on 4, but your theory has it shut on 5.",
    real: "Amber shut on 2, Jade shut on 4, Bea out on 5",
    theory: "Amber shut on 2, Jade shut on 5, Bea out on 5",
  },
  WrongTheory {
    tower: 2112,
    mistakes: [:dispatch(:closest), :favorite(:amber)],
    witnesses: ["Bea calls at tick 0, from 2 to 1."],
    tick: 1,
    finding: "Amber is shut on 2, but your theory has it open on 2.",
    real: "Amber shut on 2, Jade shut on 5, Bea waiting on 2",
    theory: "Amber open on 2, Jade shut on 6, Bea in Amber",
  },
  WrongTheory {
    tower: 1536,
    mistakes: [:dispatch(:least_busy), :favorite(:jade)],
    witnesses: ["Bea calls at tick 0, from 2 to 1."],
    tick: 1,
    finding: "Amber is open on 2, but your theory has it shut on 2.",
    real: "Amber open on 2, Jade shut on 6, Bea in Amber",
    theory: "Amber shut on 2, Jade shut on 5, Bea waiting on 2",
  },
  WrongTheory {
    tower: 2300,
    mistakes: [:on_the_way(:anyone)],
    witnesses: ["Bea calls at tick 0, from 3 to 7.", "Cal calls at tick 2, from 4 to 2."],
    tick: 4,
    finding: "Amber is shut on 5, but your theory has it open on 4.",
    real: "Amber shut on 5, Jade shut on 6, Bea in Amber, Cal waiting on 4",
    theory: "Amber open on 4, Jade shut on 6, Bea in Amber, Cal in Amber",
  },
  WrongTheory {
    tower: 1536,
    mistakes: [:on_the_way(:same_way)],
    witnesses: ["Bea calls at tick 0, from 7 to 5.", "Cal calls at tick 3, from 6 to 7."],
    tick: 4,
    finding: "Jade is open on 6, but your theory has it shut on 5.",
    real: "Amber shut on 2, Jade open on 6, Bea in Jade, Cal in Jade",
    theory: "Amber shut on 2, Jade shut on 5, Bea in Jade, Cal waiting on 6",
  },
  WrongTheory {
    tower: 1920,
    mistakes: [:stop_tie(:lower)],
    witnesses: [
      "Bea calls at tick 0, from 3 to 7.",
      "Cal calls at tick 0, from 1 to 3.",
      "Dot calls at tick 0, from 2 to 1.",
    ],
    tick: 2,
    finding: "Amber is shut on 3, but your theory has it shut on 1.",
    real: "Amber shut on 3, Jade shut on 4, Bea waiting on 3, Cal waiting on 1, Dot in Amber",
    theory: "Amber shut on 1, Jade shut on 4, Bea waiting on 3, Cal waiting on 1, Dot in Amber",
  },
  WrongTheory {
    tower: 1124,
    mistakes: [:on_the_way(:anyone)],
    witnesses: [
      "Bea calls at tick 0, from 2 to 1.",
      "Cal calls at tick 1, from 3 to 4.",
      "Dot calls at tick 1, from 4 to 5.",
    ],
    tick: 3,
    finding: "Jade is shut on 3, but your theory has it open on 4.",
    real: "Amber open on 3, Jade shut on 3, Bea waiting on 2, Cal in Amber, Dot waiting on 4",
    theory: "Amber open on 3, Jade open on 4, Bea waiting on 2, Cal in Amber, Dot in Jade",
  },
  WrongTheory {
    tower: 1700,
    mistakes: [:on_the_way(:express)],
    witnesses: ["Cal calls at tick 3, from 1 to 4.", "Dot calls at tick 6, from 3 to 6."],
    tick: 8,
    finding: "Amber is open on 3, but your theory has it shut on 4.",
    real: "Amber open on 3, Jade shut on 6, Cal in Amber, Dot in Amber",
    theory: "Amber shut on 4, Jade shut on 6, Cal in Amber, Dot waiting on 3",
  },
]

pub fn submit_theory(wrong: WrongTheory) -> BrowserTab {
  var theory = cases.numbered(wrong.tower).real
  for card in wrong.mistakes { theory = theory.playing(card) }
  tab = open_with_theory(wrong.tower, theory)
  tab.click("Submit theory")
  tab
}

test "each kind of rejection is told, sketched and then played up to its difference" {
  set_time_limit(120s)
  wrong = wrong_theories[each(0..wrong_theories.size)]
  tab = submit_theory(wrong)
  expect tab.texts(css(".witnesses li")) == wrong.witnesses
  expect tab.texts(css(".finding")) == ["At tick {wrong.tick}, {wrong.finding}"]
  expect wrong.real.starts_with(sketched(tab, ".real", wrong.tick))
  expect wrong.theory.starts_with(sketched(tab, ".theory", wrong.tick))
  expect marked_ticks(tab, "dialog") == [wrong.tick]

  tab.click("Watch it happen")
  expect tab.is_visible("Pause")
  wait(5s)
  expect tick(tab) == "Tick {wrong.tick}" and not tab.is_visible("Pause")
  expect tab.texts(css(".comparison")) == ["They part at tick {wrong.tick}. {wrong.finding}"]
  expect picture(tab, "#real") == wrong.real
  expect picture(tab, "#theory") == wrong.theory

  tab.click("Back one tick")
  expect picture(tab, "#real") == picture(tab, "#theory")
}

// The second replay is too long for every tick to have a number.
test "a rejection's sketch fills the dialog, numbers its floors and ticks, and has a key" {
  set_time_limit(120s)
  (number, mistake, named, ticks): (CaseNumber, Card, Int, Text) = each(
    (1, :parking(:stays), 4, "0 1 2 3 4 5 6"),
    (1021, :on_the_way(:express), 2, "0 2 4 6 8 10 12 14 16 18 20 22 24"),
  )

  tab = open_with_theory(number, cases.numbered(number).real.playing(mistake))
  tab.click("Submit theory")
  tab.resize(each(390, 1280), 760)
  expect tab.texts(css("dialog .legend span")) == ["the real thing", "your theory", "doors open"]
  expect tab.texts(css("dialog .floor-number")).join(" ") == "1 2 3 4 5 6 7"
  expect tab.texts(css("dialog .tick-number")).join(" ") == ticks
  expect tab.texts(css("dialog .marked")) == ["{named}"]

  floors = tab.bounding_boxes(css("dialog .floor"))
  for i, label in tab.bounding_boxes(css("dialog .floor-number")) {
    expect label.y < floors[i].y < label.y + label.height and label.height > 10.0
  }

  numbers = tab.bounding_boxes(css("dialog .tick-number"))
  for i in 1..numbers.size {
    expect numbers[i - 1].x + numbers[i - 1].width < numbers[i].x
  }

  (mark, marked) = (tab.bounding_box(css("dialog .mark")), tab.bounding_box(css("dialog .marked")))
  expect mark.x < marked.x + marked.width / 2.0 < mark.x + mark.width
  expect tab.bounding_box(css("dialog .real")).width > 0.7 * tab.bounding_box(css(".finding")).width
}
