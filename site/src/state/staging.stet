// Changes to the staged schedule. Each can be undone, and sends the playhead back to the start.
import extra/undo
import ../rules/schedule { Guest, Schedule, Trip, last_call_tick, lobby, top_floor, trip }
import ./desk
import ./playback

var history = undo.History<Schedule>.new(max_steps: 100)

// The schedule that the history and the playhead belong to.
var current = Schedule()

pub live can_undo = @history.can_undo()
pub live can_redo = @history.can_redo()

pub fn stage(schedule: Schedule) {
  if schedule != desk.staged { @history.record(desk.staged) }
  show(schedule)
}

pub fn put(guest: Guest, journey: Trip) {
  if desk.staged.trip_of(guest) == journey { return }
  var schedule = copy desk.staged
  schedule.put(guest, journey)
  stage(schedule)
}

// The newcomer gets the first tick that nobody has, so as not to hide anyone on the timeline.
pub fn add_passenger() {
  guest = desk.staged.free_guest() else return
  for tick in 0..=last_call_tick {
    if desk.staged.passengers.all(other => other.trip.tick != tick) {
      return put(guest, trip(tick, lobby, top_floor))
    }
  }
}

pub fn remove(guest: Guest) {
  var schedule = copy desk.staged
  schedule.remove(guest)
  stage(schedule)
}

pub fn go_back() {
  var schedule = copy desk.staged
  if @history.undo(edit schedule) { show(schedule) }
}

pub fn go_forward() {
  var schedule = copy desk.staged
  if @history.redo(edit schedule) { show(schedule) }
}

// The history and the playhead mean nothing in another case, or in one that has been started over.
pub fn forget() {
  @history.clear()
  @current = desk.staged
  playback.rewind()
}

// Undo mustn't erase the passengers that another tab has staged. Its other saves don't matter here.
pub fn follow_other_tab() {
  if desk.staged != @current { forget() }
}

fn show(schedule: Schedule) {
  desk.change(dossier => dossier.staged = copy schedule)
  @current = schedule
  playback.rewind()
}
