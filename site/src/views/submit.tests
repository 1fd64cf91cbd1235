import test_tabs { BrowserTab, css, open_tab, wait }
import ../helpers { choose, experiment_count, hotel_opening, is_on_screen, marked_ticks, open_question, open_with_theory, picture, run_experiment, solve_hotel, stage_trips, staged, stars, store_dossier, stored_dossier, suspects, tick, tower, traced_floors, traced_points }
import ../rules/cases { CaseNumber }
import ../rules/dossier { Dossier }
import ../rules/policy { CarName, Card }
import ../rules/schedule { Schedule, Trip, trip }

with test_tabs

fn submit_wrong_parking(tab: BrowserTab) {
  choose(tab, "Tied cars", "Jade first")
  choose(tab, "Waiting", "Stays put")
  tab.click("Submit theory")
}

test "half a theory can't be submitted" {
  tab = open_tab("/")
  tab.click("Jade first")
  expect tab.is_disabled("Submit theory")
}

test "a rejection gives a short schedule, and plays it up to the difference" {
  tab = open_tab("/")
  submit_wrong_parking(tab)
  expect tab.texts(css(".witnesses li")) == ["Bea calls at tick 0, from 2 to 1."]
  expect tab.texts(css(".finding"))
    == ["At tick 4, Amber is shut on 2, but your theory has it shut on 1."]
  expect traced_floors(tab, "dialog .real .car-amber") == [2, 2, 1, 1, 2, 3, 4]
  expect traced_floors(tab, "dialog .theory .car-amber") == [2, 2, 1, 1, 1, 1, 1]

  tab.click("Watch it happen")
  wait(10s)
  expect staged(tab) == ["Bea 0: 2 to 1"] and tick(tab) == "Tick 4"
  expect tower(tab, "#real").contains("Amber is shut on 2.")
  expect tower(tab, "#theory").contains("Amber is shut on 1.")

  tab.click("Run")
  wait(10s)
  expect tick(tab) == "Tick 6"
}

test "a dismissed rejection leaves the timeline alone, and stays in the notebook" {
  tab = open_tab("/")
  submit_wrong_parking(tab)
  tab.press("escape")
  expect staged(tab) == hotel_opening and tab.texts(css(".fit")) == ["Parts at tick 4"]
}

test "a wrong theory costs one star, however often it's sent" {
  tab = open_tab("/")
  expect stars(tab) == "3 of 3 stars"
  submit_wrong_parking(tab)
  tab.reload()
  tab.click("Submit theory")
  tab.click("Back to my theory")
  expect stars(tab) == "2 of 3 stars"

  choose(tab, "Waiting", "The middle")
  tab.click("Submit theory")
  expect tab.texts(css(".tally")) == ["The Marlowe Hotel, solved with 1 rejected theory."]
}

test "the right theory solves the case for good, and its policy can be read again" {
  tab = open_tab("/")
  solve_hotel(tab)
  expect tab.texts(css(".uncovered dd")) == ["Jade first", "The middle"]
  tab.click("Stay here")
  tab.click("The lobby")
  tab.reload()
  tab.click("Read the policy")
  expect tab.texts(css(".uncovered dd")) == ["Jade first", "The middle"]
  expect tab.attribute(css("dialog .stars"), "aria-label") == "3 of 3 stars"
}

// A theory that's right apart from its `mistakes`, and all that its rejection should show.
data Rejection {
  tower: CaseNumber,
  mistakes: List<Card>,
  witnesses: List<Text>,
  tick: Size,
  finding: Text,
  real: Text,
  theory: Text,
}

// Trying every pair of policies showed that the judge names a car's floor, with the doors open in
// either tower or in neither, or else Amber's doors. stage.tests has the other kinds of difference.
const rejections: List<Rejection> = [
  Rejection {
    tower: 2386,
    mistakes: [:parking(:stays)],
    witnesses: ["Bea calls at tick 0, from 6 to 5."],
    tick: 4,
    finding: "Jade is shut on 4, but your theory has it shut on 5.",
    real: "Amber shut on 2, Jade shut on 4, Bea out on 5",
    theory: "Amber shut on 2, Jade shut on 5, Bea out on 5",
  },
  Rejection {
    tower: 2112,
    mistakes: [:dispatch(:closest), :favorite(:amber)],
    witnesses: ["Bea calls at tick 0, from 2 to 1."],
    tick: 1,
    finding: "Amber is shut on 2, but your theory has it open on 2.",
    real: "Amber shut on 2, Jade shut on 5, Bea waiting on 2",
    theory: "Amber open on 2, Jade shut on 6, Bea in Amber",
  },
  Rejection {
    tower: 1536,
    mistakes: [:dispatch(:least_busy), :favorite(:jade)],
    witnesses: ["Bea calls at tick 0, from 2 to 1."],
    tick: 1,
    finding: "Amber is open on 2, but your theory has it shut on 2.",
    real: "Amber open on 2, Jade shut on 6, Bea in Amber",
    theory: "Amber shut on 2, Jade shut on 5, Bea waiting on 2",
  },
  Rejection {
    tower: 2300,
    mistakes: [:on_the_way(:anyone)],
    witnesses: ["Bea calls at tick 0, from 3 to 7.", "Cal calls at tick 2, from 4 to 2."],
    tick: 4,
    finding: "Amber is shut on 5, but your theory has it open on 4.",
    real: "Amber shut on 5, Jade shut on 6, Bea in Amber, Cal waiting on 4",
    theory: "Amber open on 4, Jade shut on 6, Bea in Amber, Cal in Amber",
  },
  Rejection {
    tower: 1536,
    mistakes: [:on_the_way(:same_way)],
    witnesses: ["Bea calls at tick 0, from 7 to 5.", "Cal calls at tick 3, from 6 to 7."],
    tick: 4,
    finding: "Jade is open on 6, but your theory has it shut on 5.",
    real: "Amber shut on 2, Jade open on 6, Bea in Jade, Cal in Jade",
    theory: "Amber shut on 2, Jade shut on 5, Bea in Jade, Cal waiting on 6",
  },
  Rejection {
    tower: 1920,
    mistakes: [:stop_tie(:lower)],
    witnesses: [
      "Bea calls at tick 0, from 3 to 7.",
      "Cal calls at tick 0, from 1 to 3.",
      "Dot calls at tick 0, from 2 to 1.",
    ],
    tick: 2,
    finding: "Amber is shut on 3, but your theory has it shut on 1.",
    real: "Amber shut on 3, Jade shut on 4, Bea waiting on 3, Cal waiting on 1, Dot in Amber",
    theory: "Amber shut on 1, Jade shut on 4, Bea waiting on 3, Cal waiting on 1, Dot in Amber",
  },
  Rejection {
    tower: 1124,
    mistakes: [:on_the_way(:anyone)],
    witnesses: [
      "Bea calls at tick 0, from 2 to 1.",
      "Cal calls at tick 1, from 3 to 4.",
      "Dot calls at tick 1, from 4 to 5.",
    ],
    tick: 3,
    finding: "Jade is shut on 3, but your theory has it open on 4.",
    real: "Amber open on 3, Jade shut on 3, Bea waiting on 2, Cal in Amber, Dot waiting on 4",
    theory: "Amber open on 3, Jade open on 4, Bea waiting on 2, Cal in Amber, Dot in Jade",
  },
  Rejection {
    tower: 1700,
    mistakes: [:on_the_way(:express)],
    witnesses: ["Cal calls at tick 3, from 1 to 4.", "Dot calls at tick 6, from 3 to 6."],
    tick: 8,
    finding: "Amber is open on 3, but your theory has it shut on 4.",
    real: "Amber open on 3, Jade shut on 6, Cal in Amber, Dot in Amber",
    theory: "Amber shut on 4, Jade shut on 6, Cal in Amber, Dot waiting on 3",
  },
]

fn submit_theory(rejection: Rejection) -> BrowserTab {
  var theory = cases.numbered(rejection.tower).real
  for card in rejection.mistakes { theory = theory.playing(card) }
  tab = open_with_theory(rejection.tower, theory)
  tab.click("Submit theory")
  tab
}

// The cars at one tick of the rejection's sketch, where a dot stands for open doors.
fn sketched(tab: BrowserTab, lines: Str, at: Size) -> Text {
  CarName.all
    .map(car => {
      line = "dialog {lines} .car-{car.name}"
      (x, _) = traced_points(tab, line)[at]
      state = if tab.count(css("{line} .stop[cx='{x}']")) == 1 { "open" } else { "shut" }
      "{car.title} {state} on {traced_floors(tab, line)[at]}"
    })
    .join(", ")
}

test "each kind of rejection is told, sketched and then played up to its difference" {
  set_time_limit(120s)
  rejection = rejections[each(0..rejections.size)]
  tab = submit_theory(rejection)
  expect tab.texts(css(".witnesses li")) == rejection.witnesses
  expect tab.texts(css(".finding")) == ["At tick {rejection.tick}, {rejection.finding}"]
  expect rejection.real.starts_with(sketched(tab, ".real", rejection.tick))
  expect rejection.theory.starts_with(sketched(tab, ".theory", rejection.tick))
  expect marked_ticks(tab, "dialog") == [rejection.tick]

  tab.click("Watch it happen")
  expect tab.is_visible("Pause")
  wait(5s)
  expect tick(tab) == "Tick {rejection.tick}" and not tab.is_visible("Pause")
  expect tab.texts(css(".comparison"))
    == ["They part at tick {rejection.tick}. {rejection.finding}"]
  expect picture(tab, "#real") == rejection.real
  expect picture(tab, "#theory") == rejection.theory

  tab.click("Back one tick")
  expect picture(tab, "#real") == picture(tab, "#theory")
}

// The second replay is too long for every tick to have a number.
test "a rejection's sketch fills the dialog, numbers its floors and ticks, and has a key" {
  set_time_limit(120s)
  (number, mistake, named, ticks): (CaseNumber, Card, Int, Text) = each(
    (1, :parking(:stays), 4, "0 1 2 3 4 5 6"),
    (1021, :on_the_way(:express), 2, "0 2 4 6 8 10 12 14 16 18 20 22 24"),
  )

  tab = open_with_theory(number, cases.numbered(number).real.playing(mistake))
  tab.click("Submit theory")
  tab.resize(each(390, 1280), 760)
  expect tab.texts(css("dialog .legend span")) == ["the real thing", "your theory", "doors open"]
  expect tab.texts(css("dialog .floor-number")).join(" ") == "1 2 3 4 5 6 7"
  expect tab.texts(css("dialog .tick-number")).join(" ") == ticks
  expect tab.texts(css("dialog .marked")) == ["{named}"]

  floors = tab.bounding_boxes(css("dialog .floor"))
  for i, label in tab.bounding_boxes(css("dialog .floor-number")) {
    expect label.y < floors[i].y < label.y + label.height and label.height > 10.0
  }

  numbers = tab.bounding_boxes(css("dialog .tick-number"))
  for i in 1..numbers.size {
    expect numbers[i - 1].x + numbers[i - 1].width < numbers[i].x
  }

  (mark, marked) = (tab.bounding_box(css("dialog .mark")), tab.bounding_box(css("dialog .marked")))
  expect mark.x < marked.x + marked.width / 2.0 < mark.x + mark.width
  expect tab.bounding_box(css("dialog .real")).width > 0.7 * tab.bounding_box(css(".finding")).width
}

// Presses the button, and expects to end with both towers, their captions, the tick and the
// difference in view, and none of them over another.
fn watch_in_window(tab: BrowserTab, width: Int, height: Int) {
  tab.click("Watch it happen")
  wait(5s)
  parts = tab.bounding_boxes(css("#real > *, #theory > *, .commentary, .comparison"))
  expect parts.size == 6 and tab.has_text(css(".comparison"), "but your theory has")
  for i, shown in parts {
    expect is_on_screen(shown, width, height) and not parts[..i].any(it => it.overlaps(shown))
  }

  expect not tab.overflows_horizontally(css("html"))
}

test "watching a rejection brings the towers and the remarks into view, even on a phone" {
  set_time_limit(120s)
  (width, height) = each((340, 560), (390, 700), (390, 760), (1280, 560))
  tab = open_tab("/")
  tab.resize(width, height)
  submit_wrong_parking(tab)
  watch_in_window(tab, width, height)
}

test "long remarks end in view too, even if the towers already were" {
  set_time_limit(120s)
  tab = submit_theory(rejections[each(6, 7)])
  tab.resize(390, 640)
  watch_in_window(tab, 390, 640)
}

// Whether there are this many matches, and all are whole within the open dialog.
fn dialog_shows(tab: BrowserTab, selector: Str, count: Int) -> Bool {
  (frame, parts) = (tab.bounding_box(css("dialog")), tab.bounding_boxes(css(selector)))
  parts.size == count
    and parts.all(part => frame.y <= part.y and part.y + part.height <= frame.y + frame.height)
}

test "held sideways, a phone shows the verdict, and then the towers with all that's said of them" {
  set_time_limit(120s)
  (width, height) = each((844, 390), (667, 375))
  tab = open_tab("/")
  tab.resize(width, height)
  run_experiment(tab, [trip(0, 4, 3)])
  choose_wrong_favorite(tab)
  tab.click("Submit theory")
  wait(1s)
  expect told(tab)[..2] == [already_rules_out(1), "Bea calls at tick 0, from 4 to 3."]
  expect dialog_shows(tab, ".stamp, .source, .witnesses li", 3)

  watch_in_window(tab, width, height)
  expect tick(tab) == "Tick 1"
    and tab.has_text(css(".comparison"), "Amber is shut on 2, but your theory has it shut on 3.")

  for step in ["Jade first", "Submit theory"] { tab.click(step) }
  wait(1s)
  expect dialog_shows(tab, ".stamp, dialog .stars", 2)
  expect tab.attribute(css("dialog .stars"), "aria-label") == "2 of 3 stars"
}

// Phones either way up, tablets, and desktop windows that are short.
const windows: List<(Int, Int)> = [
  (480, 320), (568, 320), (640, 300), (667, 375), (740, 360), (844, 390), (932, 430), (600, 560),
  (800, 600), (950, 640), (980, 470), (980, 515), (1280, 400), (1280, 520), (320, 568), (390, 760),
  (768, 1024),
]

test "in a window of any shape, the wordiest rejections can be watched whole" {
  set_time_limit(120s)
  (width, height) = windows[each(0..windows.size)]
  tab = submit_theory(rejections[each(5, 6)])
  tab.resize(width, height)
  watch_in_window(tab, width, height)
}

test "every dialog opens at its top, however short the window, and scrolls to its end" {
  set_time_limit(120s)
  (width, height) = each((568, 320), (844, 390), (320, 480))
  (waiting, opener) = each(
    ("Stays put", "Submit theory"),
    ("The middle", "Submit theory"),
    ("The middle", "How to play"),
    ("The middle", "Start this case over"),
  )

  tab = open_tab("/")
  tab.resize(width, height)
  tab.click("Jade first")
  choose(tab, "Waiting", waiting)

  // The second time, "Read the policy" may have taken the place of the button that has the focus.
  tab.focus(opener)
  for _ in 0..2 {
    tab.press("enter")
    wait(1s)
    expect is_on_screen(tab.bounding_box(css("dialog")), width, height)
    expect dialog_shows(tab, "dialog h2", 1)
    tab.scroll_by(css("dialog"), 0.0, 5000.0)
    wait(1s)
    expect dialog_shows(tab, "dialog :is(.primary, .danger)", 1)
    tab.press("escape")
  }
}

const cards_changed = "Your cards were changed in another tab."

// All that a rejection says and sketches of its schedule.
fn rejection_shown(tab: BrowserTab) -> (List<Text>, List<List<Int>>) {
  lines = [".real .car-amber", ".real .car-jade", ".theory .car-amber", ".theory .car-jade"]
  (tab.texts(css(".witnesses, .finding")), lines.map(line => traced_floors(tab, "dialog {line}")))
}

test "a rejection can't be watched while another tab has changed the cards" {
  (tab, other) = (open_tab("/"), open_tab("/"))
  submit_wrong_parking(tab)
  shown = rejection_shown(tab)
  expect not tab.is_visible(cards_changed)
  wait(1s)
  choose(other, "Waiting", "The middle")
  wait(1s)
  expect tab.is_disabled("Watch it happen") and tab.is_visible(cards_changed)
  expect rejection_shown(tab) == shown

  other.click("Stays put")
  wait(1s)
  expect not tab.is_visible(cards_changed)
  tab.click("Watch it happen")
  wait(10s)
  expect tick(tab) == "Tick 4"
}

// What another tab may leave in place of the rejected cards.
const other_hands: List<List<Card>> = [
  [:favorite(:jade), :parking(:middle)],
  [:favorite(:jade), :parking(:lobby)],
  [:favorite(:amber), :parking(:stays)],
  [:parking(:stays)],
  [],
  [:parking(:stays), :favorite(:jade)],
]

test "whatever another tab saves, and however late, only the rejected theory is ever watched" {
  set_time_limit(120s)
  (cards, is_heard) = (other_hands[each(0..other_hands.size)], each(true, false))
  tab = open_tab("/")
  submit_wrong_parking(tab)
  shown = rejection_shown(tab)
  theirs = Dossier { staged: cases.stories[0].opening, cards }
  store_dossier(tab, 1, theirs, is_heard: is_heard)
  wait(1s)
  if tab.is_enabled("Watch it happen") { tab.click("Watch it happen") }
  wait(10s)

  if cards.has(:favorite(:jade)) and cards.has(:parking(:stays)) {
    expect tick(tab) == "Tick 4" and stored_dossier(tab, 1)?.cards == cards
  } else {
    expect tick(tab) == "Tick 0" and stored_dossier(tab, 1) == theirs
    expect tab.is_disabled("Watch it happen") and tab.is_visible(cards_changed)
    expect rejection_shown(tab) == shown and tab.is_focused("Back to my theory")
  }
}

test "closing Declassified puts the focus on Read the policy" {
  tab = open_tab("/")
  tab.press_in("Jade first", "enter")
  open_question(tab, "Waiting")
  tab.press_in("The middle", "enter")
  tab.press_in("Submit theory", "enter")
  tab.press("escape")
  expect tab.is_focused("Read the policy")
  tab.press("enter")
  tab.press_in("Stay here", "enter")
  expect tab.is_focused("Read the policy")
}

const inspector_tried =
  "The inspector tried your theory on this schedule, which is now in your notebook."

fn already_rules_out(number: Int) -> Text {
  "Experiment {number} in your notebook already rules this theory out."
}

// Where a rejection's schedule came from, who is in it, and how the theory parts from it.
fn told(tab: BrowserTab) -> List<Text> { tab.texts(css(".source, .witnesses li, .finding")) }

// The count, the cards left, the open question's crossings and the notebook's entries.
fn known(tab: BrowserTab) -> List<Text> {
  tab.texts(css(".suspects p, .slot .left, .habit small, [aria-label=Notebook] li"))
}

fn choose_wrong_favorite(tab: BrowserTab) {
  choose(tab, "Waiting", "The middle")
  choose(tab, "Tied cars", "Amber first")
}

const amber_goes_at_1 = "At tick 1, Amber is shut on 2, but your theory has it shut on 3."

test "a theory that the notebook rules out is rejected with that experiment, for a star" {
  tab = open_tab("/")
  run_experiment(tab, [trip(0, 4, 3)])
  choose_wrong_favorite(tab)
  tab.click("Submit theory")
  expect told(tab) == [already_rules_out(1), "Bea calls at tick 0, from 4 to 3.", amber_goes_at_1]
  expect sketched(tab, ".real", 1) == "Amber shut on 2, Jade shut on 5"
  expect sketched(tab, ".theory", 1) == "Amber shut on 3, Jade shut on 6"
  expect marked_ticks(tab, "dialog") == [1]
  expect stars(tab) == "2 of 3 stars" and experiment_count(tab) == 1

  tab.reload()
  expect stars(tab) == "2 of 3 stars" and experiment_count(tab) == 1
  for step in ["Jade first", "Submit theory"] { tab.click(step) }
  expect tab.attribute(css("dialog .stars"), "aria-label") == "2 of 3 stars"
  expect tab.texts(css(".tally")) == ["The Marlowe Hotel, solved with 1 rejected theory."]
}

test "the lowest experiment that can serve is named, and can be watched and undone" {
  tab = open_tab("/")
  run_experiment(tab, [trip(0, 2, 3)])
  run_experiment(tab, [trip(0, 4, 3)])
  tab.click("Amber first")
  choose(tab, "Waiting", "Stays put")
  expect tab.texts(css(".fit")) == ["Parts at tick 1", "Parts at tick 4"]
  tab.click("Submit theory")
  expect told(tab) == [
    already_rules_out(1),
    "Bea calls at tick 0, from 2 to 3.",
    "At tick 4, Amber is shut on 4, but your theory has it shut on 3.",
  ]

  tab.click("Watch it happen")
  wait(10s)
  expect staged(tab) == ["Bea 0: 2 to 3"] and tick(tab) == "Tick 4" and not tab.is_visible("Pause")
  tab.click("Undo")
  expect staged(tab) == ["Bea 0: 4 to 3"]

  for step in ["The middle", "Submit theory"] { tab.click(step) }
  expect told(tab) == [already_rules_out(2), "Bea calls at tick 0, from 4 to 3.", amber_goes_at_1]
  expect stars(tab) == "1 of 3 stars" and experiment_count(tab) == 2
}

test "an experiment that fits never serves, but an earlier rejection's does" {
  tab = open_tab("/")
  run_experiment(tab, [trip(0, 2, 3)])
  choose_wrong_favorite(tab)
  expect tab.texts(css(".fit")) == ["Fits your theory"]
  expect tab.texts(css(".slot .left"))[0] == "2 of 2 left"
  for source in [Text(inspector_tried), already_rules_out(2)] {
    tab.click("Submit theory")
    expect told(tab) == [source, "Bea calls at tick 0, from 4 to 6.", amber_goes_at_1]
    tab.click("Back to my theory")
    expect stars(tab) == "2 of 3 stars" and experiment_count(tab) == 2
    expect suspects(tab) == "1 of 8 policies fits what you've seen"
  }
}

test "passengers who haven't been watched to the end don't serve" {
  tab = open_tab("/")
  stage_trips(tab, [trip(0, 2, 3)])
  for _ in 0..each(0, 3) { tab.click("Forward one tick") }
  submit_wrong_parking(tab)
  expect told(tab) == [
    inspector_tried,
    "Bea calls at tick 0, from 2 to 1.",
    "At tick 4, Amber is shut on 2, but your theory has it shut on 1.",
  ]
  expect experiment_count(tab) == 1
}

test "an experiment's passengers keep their own names" {
  tab = open_tab("/")
  stage_trips(tab, [trip(0, 2, 3), trip(1, 4, 3)])
  for step in ["Remove Bea", "Skip to the end"] { tab.click(step) }
  choose_wrong_favorite(tab)
  tab.click("Submit theory")
  expect told(tab) == [
    already_rules_out(1),
    "Cal calls at tick 1, from 4 to 3.",
    "At tick 2, Amber is shut on 2, but your theory has it shut on 3.",
  ]
}

test "a suggestion serves with all of its passengers, and gives nothing new away" {
  set_time_limit(120s)
  tab = open_tab("/?case=8")
  open_question(tab, "Tied stops")
  for step in ["Suggest an experiment", "Skip to the end"] { tab.click(step) }
  for (question, card) in [
    ("Which car", "Take turns"),
    ("Tied cars", "Amber first"),
    ("Direction", "Finishes its run"),
    ("Next stop", "Longest wait"),
    ("Tied stops", "Higher floor"),
    ("On the way", "Going my way?"),
    ("Waiting", "The lobby"),
  ] {
    choose(tab, question, card)
  }

  before = known(tab)
  tab.click("Submit theory")
  expect told(tab) == [
    already_rules_out(1),
    "Bea calls at tick 0, from 3 to 4.",
    "Cal calls at tick 0, from 5 to 6.",
    "Dot calls at tick 0, from 2 to 1.",
    "At tick 2, Amber is shut on 1, but your theory has it shut on 3.",
  ]

  tab.click("Back to my theory")
  expect stars(tab) == "1 of 3 stars" and known(tab) == before
  expect suspects(tab) == "144 of 1,536 policies fit what you've seen"
}

test "another tab's experiment serves, and both tabs keep their notebook and crossings" {
  (first, second) = (open_tab("/"), open_tab("/"))
  for (from, to) in [(2, 3), (6, 7), (4, 3)] { run_experiment(first, [trip(0, from, to)]) }
  wait(1s)
  second.click("Cross out cards")
  choose_wrong_favorite(second)
  before = known(second)
  second.click("Submit theory")
  expect told(second)
    == [already_rules_out(3), "Bea calls at tick 0, from 4 to 3.", amber_goes_at_1]

  second.click("Back to my theory")
  wait(1s)
  for tab in [first, second] {
    expect stars(tab) == "1 of 3 stars" and experiment_count(tab) == 3 and known(tab) == before
    expect tab.texts(css(".crossed b, .crossed small"))
      == ["Amber first", "Ruled out after experiment 3"]
  }
}

test "the inspector reads the newest notebook, even if this tab hasn't heard of it" {
  tab = open_tab("/")
  run_experiment(tab, [trip(0, 4, 3)])
  choose_wrong_favorite(tab)
  theirs = Dossier {
    staged: Schedule(),
    cards: [:favorite(:amber), :parking(:middle)],
    experiments: [Schedule.of([trip(0, 2, 3)]), Schedule.of([trip(0, 4, 7)])],
  }

  store_dossier(tab, 1, theirs, is_heard: false)
  tab.click("Submit theory")
  expect told(tab) == [already_rules_out(2), "Bea calls at tick 0, from 4 to 7.", amber_goes_at_1]
  expect experiment_count(tab) == 2
}

test "an entry that parts late, in a crowd or in doors alone leaves the rejection as it was" {
  set_time_limit(120s)
  (mistake, trips, parts): (Card, List<Trip>, Text) = each(
    (:parking(:lobby), [trip(0, 1, 5), trip(2, 7, 2), trip(5, 3, 7)], "Parts at tick 11"),
    (:favorite(:amber), List.filled(4, trip(0, 4, 3)), "Parts at tick 1"),
    (:favorite(:amber), [trip(0, 1, 7), trip(0, 4, 2), trip(0, 6, 5)], "Parts at tick 5"),
  )

  theory = cases.numbered(1).real.playing(mistake)
  unwatched = open_with_theory(1, theory)
  unwatched.click("Submit theory")
  usual = told(unwatched)
  unwatched.close()

  tab = open_with_theory(1, theory, trips: trips)
  tab.click("Skip to the end")
  expect tab.texts(css(".fit")) == [parts]
  tab.click("Submit theory")
  expect told(tab) == usual and usual[0] == inspector_tried and experiment_count(tab) == 2
}

test "How to play says that the inspector looks in the notebook first" {
  tab = open_tab("/")
  tab.click("How to play")
  expect tab.has_text(css("dialog"), "The inspector looks in your notebook first")
}
