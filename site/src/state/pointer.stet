// The gesture that's under way on the timeline. Nothing is staged until it ends, so a gesture
// that's interrupted leaves the schedule as it was.
import widgets/toasts
import ../rules/gesture { Cell, Gesture, Grip }
import ../rules/schedule { Guest }
import ./desk
import ./playback
import ./staging

pub var gesture: Gesture? = none

// The pointer that's down, so that a second finger can't take the gesture over.
var holder: Int? = none
pub live is_down = @holder is not none

// A finger on an empty cell. It may be about to scroll, so it only presses once it's lifted.
var tap: (Int, Cell)? = none

// The schedule as it would be if the gesture ended now.
pub live preview = {
  var schedule = copy desk.staged
  if @gesture is some(held) and held.trip() is some(trip) { schedule.put(held.guest, trip) }
  schedule
}

pub fn grab(guest: Guest, grip: Grip, cell: Cell) {
  if @gesture is not none { return }
  @gesture = Gesture { guest, grip, start: cell, now: cell }
  playback.seek(playback.tick)
}

pub fn press(id: Int, cell: Cell) {
  if @holder is not none { return }
  if @gesture is none {
    guest = desk.staged.free_guest()
      else return toasts.show("All six passengers are staged. Move one, or remove one first.")
    grab(guest, :newcomer, cell)
  }

  @holder = id
  move(id, cell)
}

pub fn touch(id: Int, cell: Cell) { @tap = (id, cell) }

pub fn move(id: Int, cell: Cell) {
  if @holder is not none and @holder != id { return }
  if edit @gesture is some(held) { held.now = cell }
}

pub fn release(id: Int) {
  if @tap.take() is some((finger, cell)) and finger == id { press(id, cell) }
  if @holder != id { return }
  held = @gesture else return
  (@gesture, @holder) = (held.released(), none)
  if held.trip() is some(trip) { staging.put(held.guest, trip) }
}

pub fn cancel() { (@gesture, @holder, @tap) = (none, none, none) }

task cancel_on_escape {
  run while @gesture is not none

  await Window.wait_for_key("Escape")
  cancel()
}

task cancel_on_press_elsewhere {
  run while @gesture is not none

  await Window.wait_for_press_outside("#timeline")
  cancel()
}

task cancel_on_other_changes {
  restart on desk.case.number, desk.staged

  cancel()
}
