import json
import test_tabs { BoundingBox, BrowserTab, css, open_tab }
import ./rules/cases
import ./rules/dossier { Dossier }
import ./rules/policy { CarName, Policy, Question }
import ./rules/schedule { Guest, Schedule, Trip, trip }

// What a tower shows, in the words that it gives a screen reader.
pub fn tower(tab: BrowserTab, selector: Str) -> Text {
  tab.attribute(css("{selector} .tower"), "aria-label") else panic("there's no such tower")
}

pub fn tick(tab: BrowserTab) -> Text { tab.texts(css(".commentary strong")).join("") }

// The x and y of a car's line at each tick.
pub fn traced_points(tab: BrowserTab, selector: Str) -> List<(Int, Int)> {
  points = tab.attribute(css("{selector} polyline"), "points") else panic("there's no such line")
  points.split(' ').list().map(point => {
    (x, y) = point.cut(',')
    (x.to_int() else panic("a point has no x"), (y else "").to_int() else panic("a point has no y"))
  })
}

// The floor at each tick of a line, read back from its points. On the timeline, tick 0 is at x = 37
// and ticks are 30 apart. A sketch spreads them evenly. Floor 7's row starts at y = 40, and rows
// are 48 high.
pub fn traced_floors(tab: BrowserTab, selector: Str) -> List<Int> {
  points = traced_points(tab, selector)
  for at, (x, _) in points {
    if selector.starts_with("#timeline") {
      expect x == 37 + 30 * at
    } else if at > 0 {
      gap = x - points[at - 1].0
      expect gap > 0 and (gap - (points[1].0 - points[0].0)).abs() <= 1
    }
  }

  points.map(((_, y)) => 7 - (y - 40) / 48)
}

// The ticks at which a sketch's lines are inside its mark.
pub fn marked_ticks(tab: BrowserTab, selector: Str) -> List<Int> {
  mark = css("{selector} .sketch .mark")
  if tab.count(mark) == 0 { return [] }
  left = tab.attribute(mark, "x")?.to_int() else panic("the mark has no x")
  width = tab.attribute(mark, "width")?.to_int() else panic("the mark has no width")
  points = traced_points(tab, "{selector} .sketch .real .car-amber")
  List.filled_by(points.size, at => at).filter(at => left <= points[at].0 <= left + width)
}

// The staged passengers, as in "Bea 0: 1 to 5".
pub fn staged(tab: BrowserTab) -> List<Text> {
  tab.texts(css("[aria-label=Passengers] li strong")).map(name => {
    (from, to) = (tab.value("{name}'s floor"), tab.value("{name}'s destination"))
    "{name} {tab.value("{name}'s tick")}: {from} to {to}"
  })
}

pub const hotel_opening: List<Text> = ["Bea 0: 1 to 5", "Cal 2: 7 to 2", "Dot 5: 3 to 7"]

pub fn open_question(tab: BrowserTab, question: Str) {
  tab.click(css(".slot small", text: question))
}

pub fn choose(tab: BrowserTab, question: Str, card: Str) {
  open_question(tab, question)
  tab.click(card)
}

// Stages passengers by the form, in place of everyone else.
pub fn stage_trips(tab: BrowserTab, trips: [Trip]) {
  if tab.is_enabled("Clear") { tab.click("Clear") }
  for i, journey in trips {
    name = Guest.all[i].title
    tab.click("Add a passenger")
    tab.type("{name}'s tick", "{journey.tick}")
    tab.type("{name}'s floor", "{journey.from}")
    tab.type("{name}'s destination", "{journey.to}")
  }
}

// Stages passengers and skips to the end, which puts them in the notebook.
pub fn run_experiment(tab: BrowserTab, trips: [Trip]) {
  stage_trips(tab, trips)
  tab.click("Skip to the end")
}

pub fn experiment_count(tab: BrowserTab) -> Int { tab.count(css(".yield")) }

pub fn suspects(tab: BrowserTab) -> Text { tab.texts(css(".suspects p")).join("") }

pub fn stars(tab: BrowserTab) -> Text {
  tab.attribute(css(".stakes .stars"), "aria-label") else panic("the stars have no label")
}

pub fn solve_hotel(tab: BrowserTab) {
  choose(tab, "Tied cars", "Jade first")
  choose(tab, "Waiting", "The middle")
  tab.click("Submit theory")
}

pub fn submit_wrong_parking(tab: BrowserTab) {
  choose(tab, "Tied cars", "Jade first")
  choose(tab, "Waiting", "Stays put")
  tab.click("Submit theory")
}

pub fn choose_wrong_favorite(tab: BrowserTab) {
  choose(tab, "Waiting", "The middle")
  choose(tab, "Tied cars", "Amber first")
}

// Where a rejection's schedule came from, who is in it, and how the theory parts from it.
pub fn told(tab: BrowserTab) -> List<Text> { tab.texts(css(".source, .witnesses li, .finding")) }

pub fn already_rules_out(number: Int) -> Text {
  "Experiment {number} in your notebook already rules this theory out."
}

// The cars at one tick of the rejection's sketch, where a dot stands for open doors.
pub fn sketched(tab: BrowserTab, lines: Str, at: Size) -> Text {
  CarName.all
    .map(car => {
      line = "dialog {lines} .car-{car.name}"
      (x, _) = traced_points(tab, line)[at]
      state = if tab.count(css("{line} .stop[cx='{x}']")) == 1 { "open" } else { "shut" }
      "{car.title} {state} on {traced_floors(tab, line)[at]}"
    })
    .join(", ")
}

// Whether the whole of a box is in a window of this size.
pub fn is_on_screen(box: BoundingBox, width: Int, height: Int) -> Bool {
  0.0 <= box.x <= F64(width) - box.width and 0.0 <= box.y <= F64(height) - box.height
}

// Saves a building's dossier, as another tab would.
pub fn store_dossier(tab: BrowserTab, number: Int, dossier: Dossier, is_heard: Bool = true) {
  tab.store(:local, "dossier/{number}", json.encode(dossier), is_heard: is_heard)
}

pub fn stored_dossier(tab: BrowserTab, number: Int) -> Dossier? {
  json.try_decode<Dossier>(try tab.stored(:local, "dossier/{number}"))
}

// A dossier in which every kind of save changes something, if its case hides all seven habits.
pub const under_way = Dossier {
  staged: cases.stories[0].opening,
  cards: Question.all.map(question => Policy {}.card(question)),
  experiments: [Schedule.of([trip(0, 2, 1)])],
}

// Each thing that a tab can save.
pub type Work = passengers | experiment | card | rejection | suggestion | crossings | fresh_start

// Makes one kind of save, in a case that's `under_way`.
pub fn do_work(tab: BrowserTab, work: Work) {
  open_question(tab, if work == :suggestion { "Direction" } else { "Waiting" })
  presses: List<Text> = match work {
    :passengers => ["Add a passenger"]
    :experiment => ["Skip to the end"]
    :card => ["The lobby"]
    :rejection => ["Submit theory", "Back to my theory"]
    :suggestion => ["Suggest an experiment"]
    :crossings => ["Cross out cards"]
    :fresh_start => ["Start this case over", "Start over"]
  }

  for control in presses { tab.click(control) }
}

// All the work that a player can see, under the words that they know it by. It opens "Waiting",
// whose cards the notebook has something to say about.
pub fn work_shown(tab: BrowserTab) -> List<(Text, List<Text>)> {
  open_question(tab, "Waiting")
  [
    ("passengers", staged(tab)),
    ("notebook", tab.texts(css(".yield"))),
    ("theory", tab.texts(css(".slot b"))),
    ("help", tab.texts(css(".crossed b, .price"))),
    ("stars", [stars(tab)]),
  ]
}

// Saves a dossier in which the player has chosen a theory's cards, and opens its case.
pub fn open_with_theory(number: Int, theory: Policy, trips: [Trip] = []) -> BrowserTab {
  cards = Question.all.map(question => theory.card(question))
  dossier = Dossier { staged: Schedule.of(trips), cards }
  tab = open_tab("/?case={number}")
  tab.set_reduced_motion(true)
  store_dossier(tab, number, dossier)
  tab.reload()
  tab
}

// Plays a schedule of 53 ticks to its end, with a theory that parts from it at tick 9.
pub fn open_long_replay() -> BrowserTab {
  theory = Policy {
    dispatch: :zones,
    favorite: :amber,
    momentum: :finishes,
    priority: :farthest,
    stop_tie: :higher,
    on_the_way: :express,
    parking: :ends,
  }

  trips = [
    trip(7, 7, 1), trip(9, 3, 1), trip(3, 4, 3), trip(4, 7, 2), trip(7, 5, 1), trip(11, 6, 1),
  ]
  tab = open_with_theory(8, theory, trips: trips)
  tab.click("Skip to the end")
  expect tick(tab) == "Tick 53"
  tab
}

// What a tower shows, measured from where the browser has put its shapes. So it depends on the
// style sheet, and not on any label.
pub fn picture(tab: BrowserTab, selector: Str) -> Text {
  slabs = tab.bounding_boxes(css("{selector} .slab"))
  cabins = CarName.all.map(car => tab.bounding_box(css("{selector} .car-{car.name} .cabin")))
  var parts = List<Text>()
  for i, car in CarName.all {
    doors = tab.bounding_boxes(css("{selector} .car-{car.name} .door"))
    expect doors.size == 2 and doors.all(door => door.overlaps(cabins[i]))
    state = if doors.all(door => door.width < cabins[i].width / 4.0) { "open" } else { "shut" }
    parts.push("{car.title} {state} on {floor_under(cabins[i], slabs)}")
  }

  for guest in Guest.all {
    body = css("{selector} .guest-{guest.name}:not(.absent) path")
    if tab.count(body) == 0 { continue }
    figure = tab.bounding_box(body)
    place = match cabins.find_where(cabin => cabin.overlaps(figure)) {
      some(i) => "in {CarName.all[i].title}"
      none if figure.x < cabins[0].x => "waiting on {floor_under(figure, slabs)}"
      none => "out on {floor_under(figure, slabs)}"
    }

    parts.push("{guest.title} {place}")
  }

  parts.join(", ")
}

fn floor_under(shape: BoundingBox, slabs: [BoundingBox]) -> Int {
  feet = shape.y + shape.height
  1
    + (slabs.find_where(slab => (slab.y - feet).abs() < 5.0)
      else panic("a shape is between floors"))
}
