import random
import test_tabs { BoundingBox, BrowserTab, css, open_blank_tab, wait }
import ../helpers { hotel_opening, open_with_theory, stage_trips, staged, tick }
import ../rules/policy { Policy }
import ../rules/schedule { Guest, Trip, trip }
import ./handles { Part }

with test_tabs

const all_staged = "All six passengers are staged. Move one, or remove one first."

fn x_of(tick: Int) -> F64 { F64(37 + 30 * tick) }
fn y_of(floor: Int) -> F64 { F64(400 - 48 * floor) }
fn cell(tick: Int, floor: Int) -> (F64, F64) { (x_of(tick), y_of(floor)) }

const chart = css("#timeline svg")

// A mouse on a desktop, or a finger on a phone.
type Hand = mouse | finger

fn open_for(hand: Hand, address: Str = "/") -> BrowserTab {
  tab = open_blank_tab()
  if hand == :finger {
    tab.add_touch_screen()
    tab.resize(390, 760)
  }

  tab.visit(address)
  tab
}

fn put_down(tab: BrowserTab, hand: Hand, at: (F64, F64)) {
  if hand == :finger { return tab.finger_down(chart, at.0, at.1) }
  tab.point_at(chart, at.0, at.1)
  tab.pointer_down()
}

fn slide(tab: BrowserTab, hand: Hand, to: (F64, F64)) {
  if hand == :finger { tab.finger_move(chart, to.0, to.1) } else { tab.point_at(chart, to.0, to.1) }
}

fn lift(tab: BrowserTab, hand: Hand) {
  if hand == :finger { tab.finger_up() } else { tab.pointer_up() }
}

fn click(tab: BrowserTab, hand: Hand, at: (F64, F64)) {
  put_down(tab, hand, at)
  lift(tab, hand)
}

// Returns whether the timeline scrolled under the hand.
fn drag(tab: BrowserTab, hand: Hand, from: (F64, F64), to: (F64, F64)) -> ignorable Bool {
  put_down(tab, hand, from)
  before = tab.bounding_box(chart)
  slide(tab, hand, to)
  lift(tab, hand)
  after = tab.bounding_box(chart)
  (after.x, after.y) != (before.x, before.y)
}

table selector_of(part: Part) -> Str {
  :badge     => ".disc"
  :arrowhead => "path"
}

// Where the browser has drawn a passenger's badge or arrowhead, on the timeline.
fn drawn(tab: BrowserTab, guest: Guest, part: Part) -> BoundingBox {
  origin = tab.bounding_box(chart)
  box = tab.bounding_box(css(".token.guest-{guest.name} {selector_of(part)}"))
  BoundingBox { ..box, x: box.x - origin.x, y: box.y - origin.y }
}

fn middle(box: BoundingBox) -> (F64, F64) { (box.x + box.width / 2.0, box.y + box.height / 2.0) }

test "a drag from a dot adds a passenger" {
  tab = open_for(:mouse)
  drag(tab, :mouse, cell(11, 6), cell(9, 1))
  expect staged(tab) == hotel_opening + ["Eli 11: 6 to 1"]
}

test "two clicks add a passenger, even if the second lands on someone else" {
  tab = open_for(:mouse)
  click(tab, :mouse, cell(8, 4))
  expect tab.texts(css(".prompt")) == ["Which floor is Eli going to?"]
  click(tab, :mouse, cell(2, 7))
  expect staged(tab) == hotel_opening + ["Eli 8: 4 to 7"]
}

test "two taps add a passenger" {
  tab = open_for(:finger)
  for floor in [2, 6] { click(tab, :finger, cell(7, floor)) }
  expect staged(tab) == hotel_opening + ["Eli 7: 2 to 6"]
}

test "a half-placed passenger can be called off" {
  tab = open_for(:mouse)
  click(tab, :mouse, cell(8, 4))
  match each("same floor", "escape", "elsewhere") {
    "same floor" => click(tab, :mouse, cell(8, 4))
    "escape" => tab.press("escape")
    else => tab.click(css("h1"))
  }

  expect tab.count(css(".option")) == 0
  click(tab, :mouse, cell(9, 1))
  expect staged(tab) == hotel_opening and tab.count(css(".option")) == 6
}

test "dragging moves a passenger or their destination, as one step to undo" {
  tab = open_for(:mouse)
  put_down(tab, :mouse, cell(5, 3))
  slide(tab, :mouse, cell(6, 4))
  slide(tab, :mouse, cell(15, 5))
  lift(tab, :mouse)
  drag(tab, :mouse, cell(2, 2), cell(4, 4))
  expect staged(tab) == ["Bea 0: 1 to 5", "Cal 2: 7 to 4", "Dot 11: 5 to 7"]
  for _ in 0..2 { tab.click("Undo") }
  expect staged(tab) == hotel_opening
}

test "an arrowhead can't be dropped on its own floor, but a badge on the destination turns the trip" {
  hand = each(Hand.mouse, Hand.finger)
  tab = open_for(hand)
  drag(tab, hand, middle(drawn(tab, :cal, :arrowhead)), cell(2, 7))
  expect staged(tab) == hotel_opening and tab.is_disabled("Undo")

  drag(tab, hand, cell(0, 1), cell(3, 5))
  expect staged(tab) == ["Bea 3: 5 to 1"] + hotel_opening[1..]
  tab.click("Undo")
  expect staged(tab) == hotel_opening and tab.is_disabled("Undo")
}

test "a click on a passenger pauses the replay, and changes nothing" {
  tab = open_for(:mouse)
  tab.click("Run")
  wait(1100ms)
  click(tab, :mouse, cell(5, 3))
  wait(2s)
  expect tick(tab) == "Tick 2" and tab.is_visible("Run")
  expect staged(tab) == hotel_opening and tab.is_disabled("Undo")
}

test "a second finger can't take a drag over, or start another" {
  tab = open_for(:finger)
  put_down(tab, :finger, cell(5, 3))
  slide(tab, :finger, cell(7, 5))
  tab.finger_down(chart, x_of(0), y_of(1), finger: 2)
  tab.finger_move(chart, x_of(1), y_of(3), finger: 2)
  tab.finger_up(finger: 2)
  expect staged(tab) == hotel_opening
  lift(tab, :finger)
  expect staged(tab) == hotel_opening[..2] + ["Dot 7: 5 to 7"]
}

test "Escape during a drag puts the passenger back" {
  tab = open_for(:mouse)
  put_down(tab, :mouse, cell(5, 3))
  slide(tab, :mouse, cell(8, 2))
  expect tab.attribute(css(".token.guest-dot"), "transform") == "translate(277 0)"
  tab.press("escape")
  slide(tab, :mouse, cell(9, 2))
  lift(tab, :mouse)
  expect staged(tab) == hotel_opening
  expect tab.attribute(css(".token.guest-dot"), "transform") == "translate(187 0)"
}

test "nobody can be placed after tick 11, or as a seventh passenger" {
  tab = open_for(:mouse)
  drag(tab, :mouse, cell(12, 4), cell(12, 6))
  expect staged(tab) == hotel_opening

  for _ in 0..3 { tab.click("Add a passenger") }
  drag(tab, :mouse, cell(9, 4), cell(9, 6))
  expect staged(tab).size == 6
  expect tab.is_visible(all_staged)
}

test "a click on the edge of a passenger who shares a tick leaves them there" {
  tab = open_for(:mouse)
  tab.type("Bea's tick", "5")
  tab.type("Cal's tick", "5")

  // Dot is drawn 9 to the right of the column's middle, so this is over tick 6's column.
  click(tab, :mouse, (x_of(5) + 16.0, y_of(3)))
  expect staged(tab)[2] == "Dot 5: 3 to 7"
}

test "in a crowd of any size, a passenger moves just as far as they're dragged" {
  set_time_limit(120s)
  crowd = each(1..=6)
  tab = open_with_theory(1, Policy {}, trips: List.filled(crowd, trip(5, 3, 7)))
  before = staged(tab)

  // The first and the last are the farthest from the cell's middle, and are held by their rims.
  for (index, dx, dy) in [
    (0, -9.0, 0.0),
    (0, 0.0, -9.0),
    (crowd - 1, 9.0, 0.0),
    (crowd - 1, 0.0, 9.0),
  ] {
    guest = Guest.all[index]
    center = middle(drawn(tab, guest, :badge))
    (x, y) = (center.0 + dx, center.1 + dy)
    for (ticks, floors) in [(0, 0), (-2, 1)] {
      // A hand also slips a little, here away from the middle.
      (across, down) = (F64(30 * ticks) + dx / 3.0, F64(-48 * floors) + dy / 3.0)
      drag(tab, :mouse, (x, y), (x + across, y + down))

      var expected = copy before
      expected[index] = "{guest.title} {5 + ticks}: {3 + floors} to 7"
      expect staged(tab) == expected
    }

    tab.click("Undo")
  }
}

// A finger's path between two (tick, floor) cells, and Dot's trip if it drags Dot.
data Swipe { from: (Int, Int), to: (Int, Int), dot: Text? = none }

const swipes: List<Swipe> = [
  Swipe { from: (5, 3), to: (5, 6), dot: "Dot 5: 6 to 7" },
  Swipe { from: (5, 3), to: (2, 3), dot: "Dot 2: 3 to 7" },
  Swipe { from: (5, 3), to: (7, 5), dot: "Dot 7: 5 to 7" },
  Swipe { from: (5, 7), to: (5, 4), dot: "Dot 5: 3 to 4" },
  Swipe { from: (8, 4), to: (8, 6) },
  Swipe { from: (8, 4), to: (3, 4) },
]

test "a swipe either drags what it began on, or scrolls and does nothing else" {
  set_time_limit(120s)
  (path, is_full) = (swipes[each(0..swipes.size)], each(false, true))
  tab = open_for(:finger)
  if is_full {
    for _ in 0..3 { tab.press("a") }
  }

  tab.click("Run")
  var expected = staged(tab)
  has_scrolled = drag(tab, :finger, cell(path.from.0, path.from.1), cell(path.to.0, path.to.1))
  wait(100ms)

  is_scroll = path.dot is none
  if path.dot is some(moved) { expected[2] = moved }
  expect staged(tab) == expected and tab.count(css(".option")) == 0
  expect has_scrolled == is_scroll
  expect tab.is_visible("Pause") == is_scroll and not tab.is_visible(all_staged)
}

test "a tap for a seventh passenger says why there can't be one" {
  tab = open_for(:finger)
  for _ in 0..3 { tab.press("a") }
  click(tab, :finger, cell(8, 4))
  expect tab.is_visible(all_staged)
}

test "among arrowheads that overlap, a drag changes the trip of the one that was pressed" {
  set_time_limit(120s)
  hand = each(Hand.mouse, Hand.finger)
  trips = List.filled_by(6, i => trip(2, 7 - i, 1))
  tab = open_for(hand, address: "/?case=8")
  stage_trips(tab, trips[..4])
  before = staged(tab)
  for i in [1, 0, 2, 3] {
    pressed = middle(drawn(tab, Guest.all[i], :arrowhead))
    drag(tab, hand, pressed, (pressed.0, y_of(3)))
    var expected = copy before
    expected[i] = "{Guest.all[i].title} 2: {7 - i} to 3"
    expect staged(tab) == expected
    tab.click("Undo")
  }

  // In a crowd of six, all that shows of Bea's arrowhead is a strip down its left side.
  stage_trips(tab, trips)
  (crowd, head) = (staged(tab), drawn(tab, :bea, :arrowhead))
  for (across, down) in [(1.0, 0.5), (3.0, 1.0), (3.5, 5.0), (5.5, 6.0), (5.5, 9.0)] {
    drag(tab, hand, (head.x + across, head.y + down), (head.x + across, y_of(2)))
    expect staged(tab) == ["Bea 2: 7 to 2"] + crowd[1..]
    tab.click("Undo")
  }
}

test "a badge and an arrowhead side by side are told apart, and a near miss takes a lone one" {
  set_time_limit(120s)
  hand = each(Hand.mouse, Hand.finger)
  tab = open_for(hand, address: "/?case=8")
  stage_trips(tab, [trip(2, 3, 5), trip(2, 6, 3), trip(2, 1, 2), trip(2, 7, 6)])
  others: List<Text> = ["Dot 2: 1 to 2", "Eli 2: 7 to 6"]
  drag(tab, hand, middle(drawn(tab, :bea, :badge)), cell(6, 2))
  expect staged(tab) == ["Bea 6: 2 to 5", "Cal 2: 6 to 3"] + others

  tab.click("Undo")
  drag(tab, hand, middle(drawn(tab, :cal, :arrowhead)), cell(2, 1))
  expect staged(tab) == ["Bea 2: 3 to 5", "Cal 2: 6 to 1"] + others

  for name in ["Cal", "Dot", "Eli"] { tab.click("Remove {name}") }
  (x, y) = middle(drawn(tab, :bea, :arrowhead))
  drag(tab, hand, (x + 7.0, y), (x + 7.0, y_of(7)))
  expect staged(tab) == ["Bea 2: 3 to 7"]
}

// A badge or an arrowhead, as the browser has drawn it.
data Shape { guest: Guest, trip: Trip, part: Part, box: BoundingBox }

// In the order that they're painted, so that each hides those before it.
fn shapes_drawn(tab: BrowserTab, trips: [Trip]) -> List<Shape> {
  expect tab.count(css(".token")) == trips.size
  var shapes = List<Shape>()
  for i, journey in trips {
    guest = Guest.all[i]
    expect tab.count(css(".token:nth-child({i + 1} of .token).guest-{guest.name}")) == 1
    for part in [Part.arrowhead, Part.badge] {
      shapes.push(Shape { guest, trip: journey, part, box: drawn(tab, guest, part) })
    }
  }

  shapes
}

// Whether a point is in the shape, once that has been grown by `margin` all round.
fn Shape.covers(self, x: F64, y: F64, margin: F64) -> Bool {
  center = middle(@box)
  (across, down) = ((x - center.0).abs(), y - center.1)
  if @part == :badge {
    return (across * across + down * down).sqrt() < @box.width / 2.0 + margin
  }

  from_tip = @box.height / 2.0 + if @trip.to > @trip.from { down } else { -down }
  from_tip < @box.height + margin and across < from_tip / @box.height * @box.width / 2.0 + margin
}

// The shape that shows at a point, or else an arrowhead that's very near, and clearly the nearest.
// It's none on an edge, or on a badge's outline, which its box leaves out.
fn plainly_meant(shapes: [Shape], x: F64, y: F64) -> Shape? {
  if shapes.last_where(shape => shape.covers(x, y, 1.0)) is some(top) {
    return if top.covers(x, y, -0.5) { top } else { none }
  }

  [near] = shapes.filter(shape => shape.covers(x, y, 4.5)) else return none
  is_in_reach = (x - middle(near.box).0).abs() + (y - middle(near.box).1).abs() < 8.0
  if is_in_reach and near.part == :arrowhead and near.covers(x, y, 3.0) { near } else { none }
}

test "in any crowd, a drag moves the badge or arrowhead that shows under it, and nothing else" {
  set_time_limit(120s)
  (hand, size) = (each(Hand.mouse, Hand.finger), each(2..=6))
  var rng = random.new(size)

  // Nearly all share a tick, and all keep to three floors, so that their shapes overlap.
  trips = List.filled_by(size, _ => {
    from = rng.below(3)
    trip(if rng.below(6) == 0 { 3 } else { 2 }, 2 + from, 2 + (from + 1 + rng.below(2)) % 3)
  })

  tab = open_for(hand, address: "/?case=8")
  stage_trips(tab, trips)
  (before, shapes) = (staged(tab), shapes_drawn(tab, trips))
  var presses = 0
  while presses < 20 {
    box = shapes[rng.below(shapes.size)].box
    x = box.x - 3.0 + rng.float() * (box.width + 6.0)
    y = box.y - 3.0 + rng.float() * (box.height + 6.0)
    Shape { guest, trip: held, part, .. } = plainly_meant(shapes, x, y) else continue
    presses += 1

    floor = if part == :badge { held.from } else { held.to }
    if hand == :mouse {
      slide(tab, hand, (x, y))
      expect tab.count(css(".aimed")) == 1
        and tab.count(css(".guest-{guest.name} .aimed {selector_of(part)}")) == 1
    }

    drag(tab, hand, (x, y), (x, y + y_of(6) - y_of(floor)))
    var expected = copy before
    (from, to) = if part == :badge { (6, held.to) } else { (held.from, 6) }
    expected[Int(guest)] = "{guest.title} {held.tick}: {from} to {to}"
    expect staged(tab) == expected
    tab.press("ctrl+z")
  }
}

test "a press on a floor's number places nobody behind it, but can give a destination" {
  tab = open_for(:mouse)
  tab.resize(390, 800)
  tab.click("Skip to the end")
  tab.click(css(".floor-numbers div", text: "4"))
  expect tab.count(css(".option")) == 0 and staged(tab) == hotel_opening

  tab.type("Tick", "0")
  for at in [cell(8, 4), (11.0, y_of(6))] { click(tab, :mouse, at) }
  expect staged(tab) == hotel_opening + ["Eli 8: 4 to 6"]
}
