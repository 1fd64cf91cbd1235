// The playhead, which the towers and the timeline share.
import ../rules/laws
import ./desk

const tick_time = 500ms

var position: Size = 0
pub var is_playing = false
var pauses_at_parting = false

pub live last_tick = max(desk.real_replay.last_tick(), desk.prediction?.replay.last_tick() else 0)
pub live tick = min(@position, @last_tick)
pub live is_at_end = @tick == @last_tick

// A parting is only pointed out once the playhead has reached it.
pub live seen_parting = if desk.prediction?.parting is some(parted) and parted.tick <= @tick {
  parted
} else {
  none
}

pub fn toggle() {
  if @is_at_end { @position = 0 }
  @is_playing = not @is_playing and @last_tick > 0
  @pauses_at_parting = false
}

pub fn play_to_parting() {
  (@position, @is_playing, @pauses_at_parting) = (0, true, true)
}

pub fn rewind() { (@position, @is_playing) = (0, false) }

// Pauses at a tick, or as near to it as the replay goes.
pub fn seek(wanted: Int) {
  @is_playing = false
  move_to(wanted)
}

fn move_to(wanted: Int) {
  @position = wanted.clamp(0, @last_tick)

  if @position >= desk.real_replay.last_tick() { desk.record_experiment() }

  // Staying past every end keeps a whole replay in view while the player tries other cards.
  if @is_at_end { (@position, @is_playing) = (laws.deadline, false) }
}

task advance {
  run while @is_playing

  loop {
    await sleep(tick_time)
    move_to(@tick + 1)
    if @pauses_at_parting and @seen_parting is not none { @is_playing = false }
  }
}
