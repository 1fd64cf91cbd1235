// What a mouse or a finger does on the timeline. Nothing is staged until a gesture ends, so one
// that's interrupted leaves the schedule as it was.
import page
import widgets/toasts
import ../rules/gesture { Cell, Gesture, Grip }
import ../rules/schedule { Passenger }
import ../state/desk
import ../state/playback
import ../state/staging
import ./handles { Handle }
import ./layout { eye_level, is_stageable, nearest_cell, tick_x }

pub var gesture: Gesture? = none

// The pointer that's down, and how far from the middle of their cell it picked a passenger up. In a
// crowd they overhang it.
data Hold { id: Int, offset: (F64, F64) = (0.0, 0.0) }

var hold: Hold? = none

// A finger on an empty cell. It may be about to scroll, so it places nobody until it's lifted.
var tap: (Int, Cell)? = none

// The cell under a mouse, and the handle that a press on a passenger would take.
pub var hovered: Cell? = none
pub var aimed: Handle? = none

// The schedule as it would be if the gesture ended now.
pub live preview = {
  var schedule = copy desk.staged
  if @gesture is some(held) and held.trip() is some(trip) { schedule.put(held.guest, trip) }
  schedule
}

// What the browser says that an event is on. That only tells whether some passenger is near, since
// one's reach can cover another, and a finger's press is sent to whatever seems likeliest.
pub type Target = passenger | chart

pub fn press(event: PointerEvent, target: Target) {
  if event.button != 0 { return }
  if target == :passenger { aim(event) }

  // Neither a second finger nor the same press, as it bubbles up to the chart, can take over.
  if @hold is not none { return }

  (x, y) = position(event)
  cell = nearest_cell(x, y)
  if edit @gesture is some(undecided) {
    undecided.now = cell
    @hold = Hold { id: event.id }
  } else if target == :passenger and @aimed is some(handle) {
    pick_up(handle, event.id, x, y)
  } else if is_stageable(x, y) {
    if event.touch { @tap = (event.id, cell) } else { place_newcomer(event.id, cell) }
  }
}

fn pick_up(handle: Handle, id: Int, x: F64, y: F64) {
  Passenger { guest, trip } = handle.passenger
  (grip, floor) = match handle.part {
    :badge => (Grip.badge(trip), trip.from)
    :arrowhead => (Grip.arrowhead(trip), trip.to)
  }

  cell = Cell { tick: trip.tick, floor }
  offset = (x - F64(tick_x(trip.tick)), y - F64(eye_level(floor)))
  begin(Gesture { guest, grip, start: cell, now: cell }, Hold { id, offset })
}

fn place_newcomer(id: Int, cell: Cell) {
  guest = desk.staged.free_guest()
    else return toasts.show("All six passengers are staged. Move one, or remove one first.")
  begin(Gesture { guest, grip: :newcomer, start: cell, now: cell }, Hold { id })
}

fn begin(gesture: Gesture, hold: Hold) {
  (@gesture, @hold) = (gesture, hold)
  playback.seek(playback.tick)
}

pub fn aim(event: PointerEvent) {
  (x, y) = position(event)
  @aimed = handles.nearest(desk.staged, x, y)
}

pub fn move(event: PointerEvent) {
  (x, y) = position(event)
  @hovered = if is_stageable(x, y) and not event.touch { nearest_cell(x, y) } else { none }

  // While no pointer is down, an undecided newcomer's arrow follows any that moves.
  if @hold is some(other) and other.id != event.id { return }
  (across, down) = (@hold?.offset else (0.0, 0.0))
  if edit @gesture is some(held) { held.now = nearest_cell(x - across, y - down) }
}

pub fn leave() { @hovered = none }

pub fn release(id: Int) {
  if @tap.take() is some((finger, cell)) and finger == id and @gesture is none {
    place_newcomer(id, cell)
  }

  if @hold?.id != id { return }
  held = @gesture else return
  (@gesture, @hold) = (held.released(), none)
  if held.trip() is some(trip) { staging.put(held.guest, trip) }
}

pub fn cancel() { (@gesture, @hold, @tap) = (none, none, none) }

// Where an event is, from the chart's top left corner.
fn position(event: PointerEvent) -> (F64, F64) {
  chart = page.rect("#timeline svg") else panic("only the chart's own events come here")
  (event.client_x - chart.x, event.client_y - chart.y)
}

task cancel_on_escape {
  run while @gesture is not none

  await Window.wait_for_key("Escape")
  cancel()
}

task cancel_on_press_elsewhere {
  run while @gesture is not none

  await Window.wait_for_press_outside("#timeline")
  cancel()
}

task cancel_on_other_changes {
  restart on desk.case.number, desk.staged

  cancel()
}
