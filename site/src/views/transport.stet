// The controls that play a replay, and the commentary on it.
import icons { Icon }
import ../rules/narration
import ../state/desk
import ../state/playback

pub view Transport() {
  live is_empty = desk.staged.size() == 0

  <div class="transport">
    <button class="primary run" disabled={@is_empty} on.click={playback.toggle()}>
      if playback.is_playing {
        <Icon name={icons.pause}/>"Pause"
      } else if playback.is_at_end and not @is_empty {
        <Icon name={icons.rotate_ccw}/>"Replay"
      } else {
        <Icon name={icons.play}/>"Run"
      }
    </button>
    <div class="steps">
      <button
        class="ghost icon"
        aria-label="Back one tick"
        data-tip="Back one tick"
        disabled={@is_empty}
        on.click={playback.seek(playback.tick - 1)}
      >
        <Icon name={icons.chevron_left}/>
      </button>
      <button
        class="ghost icon"
        aria-label="Forward one tick"
        data-tip="Forward one tick"
        disabled={@is_empty}
        on.click={playback.seek(playback.tick + 1)}
      >
        <Icon name={icons.chevron_right}/>
      </button>
      <button
        class="ghost icon"
        aria-label="Skip to the end"
        data-tip="Skip to the end"
        disabled={@is_empty}
        on.click={playback.seek(playback.last_tick)}
      >
        <Icon name={icons.skip_forward}/>
      </button>
    </div>
    <input
      type="range"
      aria-label="Tick"
      min="0"
      max={playback.last_tick}
      disabled={@is_empty}
      value={Int(playback.tick)}
      on.input={playback.seek(value)}
    />
  </div>
}

pub view Commentary() {
  // A screen reader couldn't keep up with a running replay, so it's only told of single steps.
  <p class="commentary" aria-live={if playback.is_playing { "off" } else { "polite" }}>
    <strong>"Tick {playback.tick}"</strong>
    <span>{narration.events(desk.staged, desk.real_replay, playback.tick)}</span>
  </p>
}
