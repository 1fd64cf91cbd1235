// Floors against ticks: the staged passengers, and the path that each car has taken so far.
import page
import ../rules/scene { Journey }
import ../rules/schedule { Passenger, last_call_tick, lobby, top_floor }
import ../state/desk
import ../state/playback
import ./layout { eye_level, ground_level, margin, picture_height, roof_height, slab, tick_x }
import ./pointer
import ./tokens { Tokens }
import ./traces { Traces }

const least_columns = 22

pub view Timeline() {
  live columns = max(least_columns, playback.last_tick + 1)
  live playhead_x = tick_x(playback.tick)

  task follow_playhead {
    restart on playback.tick

    window = page.rect("#timeline") else return
    visible = window.width.to_int_clamped(0, 100_000)
    Window.scroll("timeline", max(0, @playhead_x + 3 * layout.tick_width - visible), 0)
  }

  <div id="timeline">
    <svg
      width={margin + @columns * layout.tick_width}
      height={picture_height}
      role="img"
      aria-label="Timeline of floors against ticks"
      on.pointerdown={pointer.press(event, :chart)}
      on.pointermove={pointer.move(event)}
      on.pointerup={pointer.release(event.id)}
      on.pointercancel={pointer.cancel()}
      on.pointerleave={pointer.leave()}
    >
      <Grid columns={@columns}/>
      if playback.seen_parting is some(parted) { <PartingMark tick={parted.tick}/> }
      <text class="prompt" x={margin + 4} y="22">{prompt()}</text>
      <clipPath id="played">
        <rect
          class="glides"
          x="-4000"
          width="4010"
          height={picture_height}
          style.transform="translateX({@playhead_x}px)"
        />
      </clipPath>
      <g clip-path="url(#played)">
        if desk.prediction is some(predicted) {
          <Traces class="theory" replay={predicted.replay} until={playback.tick}/>
        }
        for i, passenger in desk.staged.passengers {
          <Wait passenger={passenger} journey={desk.real_replay.journey(i, playback.tick)}/>
        }
        <Traces class="real" replay={desk.real_replay} until={playback.tick}/>
      </g>
      <path
        class="playhead glides"
        d="M 0 {ground_level} V {roof_height} l -5 -7 h 10 l -5 7"
        style.transform="translateX({@playhead_x}px)"
      />
      <Tokens/>
    </svg>
    <FloorNumbers/>
  </div>
}

// These stay put as the timeline scrolls under them. Nobody can be placed on a dot that they hide,
// but a press on one can still give a destination.
view FloorNumbers() {
  <div
    class="floor-numbers"
    class.aiming={pointer.gesture is not none}
    style.padding-top="{roof_height}px"
    aria-hidden="true"
  >
    for floor in reverse lobby..=top_floor {
      <div style.height="{layout.floor_height}px">"{floor}"</div>
    }
  </div>
}

fn prompt() -> Text {
  if pointer.gesture is some(held) and held.grip is :newcomer | :undecided {
    return "Which floor is {held.guest.title} going to?"
  }

  if desk.staged.free_guest() is none { return "Drag a passenger or an arrowhead to move it." }
  "To add a passenger, pick a dot and then a destination."
}

view Grid(columns: Int) {
  <rect
    class="stage-zone"
    x={margin}
    y={roof_height}
    width={layout.staging_width}
    height={ground_level - roof_height}
  />
  <line class="floor-line" x2="100%" y1={roof_height} y2={roof_height}/>
  for floor in lobby..=top_floor {
    <line class="floor-line" x2="100%" y1={slab(floor)} y2={slab(floor)}/>
    for tick in 0..=last_call_tick {
      <circle class="peg" cx={tick_x(tick)} cy={eye_level(floor)} r="1.5"/>
    }
  }
  for tick in 0..columns {
    <text class="label" class.now={tick == playback.tick} x={tick_x(tick)} y={ground_level + 18}>
      "{tick}"
    </text>
  }
}

view PartingMark(tick: Size) {
  <rect
    class="parting"
    x={margin + tick * layout.tick_width}
    y={roof_height}
    width={layout.tick_width}
    height={ground_level - roof_height}
  />
}

// A dotted line for as long as a passenger has stood waiting.
view Wait(passenger: Passenger, journey: Journey) {
  live until = if journey.boarding is some((tick, _)) { tick } else { playback.tick }
  live y = eye_level(passenger.trip.from)

  if @until > passenger.trip.tick {
    <line
      class="wait guest-{passenger.guest.name}"
      x1={tick_x(passenger.trip.tick)}
      x2={tick_x(@until)}
      y1={@y}
      y2={@y}
    />
  }
}
