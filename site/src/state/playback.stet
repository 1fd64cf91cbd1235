// The playhead, which the towers and the timeline share.
import ./desk

const tick_time = 500ms

var position: Size = 0
pub var is_playing = false

pub live last_tick = desk.real_replay.last_tick()
pub live tick = min(@position, @last_tick)
pub live is_at_end = @tick == @last_tick

pub fn toggle() {
  if @is_at_end { @position = 0 }
  @is_playing = not @is_playing and @last_tick > 0
}

pub fn rewind() { (@position, @is_playing) = (0, false) }

// Pauses at a tick, or as near to it as the replay goes.
pub fn seek(wanted: Int) {
  @is_playing = false
  move_to(wanted)
}

fn move_to(wanted: Int) {
  @position = wanted.clamp(0, @last_tick)
  if @is_at_end { @is_playing = false }
}

task advance {
  run while @is_playing

  loop {
    await sleep(tick_time)
    move_to(@tick + 1)
  }
}
