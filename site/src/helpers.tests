import json
import test_tabs { BoundingBox, BrowserTab, css, open_tab }
import ./rules/dossier { Dossier }
import ./rules/policy { CarName, Policy, Question }
import ./rules/schedule { Guest, Schedule, Trip }

// What a tower shows, in the words that it gives a screen reader.
pub fn tower(tab: BrowserTab, selector: Str) -> Text {
  tab.attribute(css("{selector} .tower"), "aria-label") else panic("there's no such tower")
}

pub fn tick(tab: BrowserTab) -> Text { tab.texts(css(".commentary strong")).join("") }

// The floor at each tick of a line on the timeline, read back from its points. Tick 0 is at x = 37
// and ticks are 30 apart. Floor 7's row starts at y = 40, and rows are 48 high.
pub fn traced_floors(tab: BrowserTab, selector: Str) -> List<Int> {
  points = tab.attribute(css("{selector} polyline"), "points") else panic("there's no such line")
  var floors = List<Int>()
  for point in points.split(' ') {
    (x, y) = point.cut(',')
    expect x.to_int() == 37 + 30 * floors.size
    floors.push(7 - (((y else "").to_int() else panic("a point has no y")) - 40) / 48)
  }

  floors
}

// The staged passengers, as in "Bea 0: 1 to 5".
pub fn staged(tab: BrowserTab) -> List<Text> {
  tab.texts(css("[aria-label=Passengers] li strong")).map(name => {
    (from, to) = (tab.value("{name}'s floor"), tab.value("{name}'s destination"))
    "{name} {tab.value("{name}'s tick")}: {from} to {to}"
  })
}

pub const hotel_opening: List<Text> = ["Bea 0: 1 to 5", "Cal 2: 7 to 2", "Dot 5: 3 to 7"]

// Opens a question's tab, and clicks one of its cards.
pub fn choose(tab: BrowserTab, question: Str, card: Str) {
  tab.click(css(".slot small", text: question))
  tab.click(card)
}

// Stages one passenger at tick 0, in place of everyone else.
pub fn stage_one(tab: BrowserTab, from: Int, to: Int) {
  tab.click("Clear")
  tab.click("Add a passenger")
  tab.type("Bea's floor", "{from}")
  tab.type("Bea's destination", "{to}")
}

pub fn suspects(tab: BrowserTab) -> Text { tab.texts(css(".suspects p")).join("") }

pub fn stars(tab: BrowserTab) -> Text {
  tab.attribute(css(".stakes .stars"), "aria-label") else panic("the stars have no label")
}

pub fn solve_hotel(tab: BrowserTab) {
  choose(tab, "Tied cars", "Jade first")
  choose(tab, "Waiting", "The middle")
  tab.click("Submit theory")
}

// Saves a dossier in which the player has chosen a theory's cards, and opens its case.
pub fn open_with_theory(number: Int, theory: Policy, trips: [Trip] = []) -> BrowserTab {
  cards = Question.all.map(question => theory.card(question))
  dossier = Dossier { staged: Schedule.of(trips), cards }
  tab = open_tab("/?case={number}")
  tab.set_reduced_motion(true)
  tab.store(:local, "dossiers", json.encode(Map.of([number], it => (it, dossier))))
  tab.reload()
  tab
}

// What a tower shows, measured from where the browser has put its shapes. So it depends on the
// style sheet, and not on any label.
pub fn picture(tab: BrowserTab, selector: Str) -> Text {
  slabs = tab.bounding_boxes(css("{selector} .slab"))
  cabins = CarName.all.map(car => tab.bounding_box(css("{selector} .car-{car.name} .cabin")))
  var parts = List<Text>()
  for i, car in CarName.all {
    doors = tab.bounding_boxes(css("{selector} .car-{car.name} .door"))
    expect doors.size == 2 and doors.all(door => door.overlaps(cabins[i]))
    state = if doors.all(door => door.width < cabins[i].width / 4.0) { "open" } else { "shut" }
    parts.push("{car.title} {state} on {floor_under(cabins[i], slabs)}")
  }

  for guest in Guest.all {
    body = css("{selector} .guest-{guest.name}:not(.absent) path")
    if tab.count(body) == 0 { continue }
    figure = tab.bounding_box(body)
    place = match cabins.find_where(cabin => cabin.overlaps(figure)) {
      some(i) => "in {CarName.all[i].title}"
      none if figure.x < cabins[0].x => "waiting on {floor_under(figure, slabs)}"
      none => "out on {floor_under(figure, slabs)}"
    }

    parts.push("{guest.title} {place}")
  }

  parts.join(", ")
}

fn floor_under(shape: BoundingBox, slabs: [BoundingBox]) -> Int {
  feet = shape.y + shape.height
  1
    + (slabs.find_where(slab => (slab.y - feet).abs() < 5.0)
      else panic("a shape is between floors"))
}
