// Floors against ticks: the staged passengers, and the path that each car has taken so far.
import page
import ../rules/scene { Journey }
import ../rules/schedule { Passenger, Schedule, last_call_tick, lobby, top_floor }
import ../state/desk
import ../state/playback
import ./layout {
  eye_level, ground_level, margin, picture_height, roof_height, slab, tick_width, tick_x,
}
import ./traces { Traces }

const least_columns = 22

pub view Timeline() {
  live columns = max(least_columns, playback.last_tick + 1)
  live playhead_x = tick_x(playback.tick)

  task follow_playhead {
    restart on playback.tick

    window = page.rect("#timeline") else return
    visible = window.width.to_int_clamped(0, 100_000)
    Window.scroll("timeline", max(0, @playhead_x + 3 * tick_width - visible), 0)
  }

  <div id="timeline">
    <svg
      width={margin + @columns * tick_width}
      height={picture_height}
      role="img"
      aria-label="Timeline of floors against ticks"
    >
      <Grid columns={@columns}/>
      <clipPath id="played">
        <rect
          class="glides"
          x="-4000"
          width="4010"
          height={picture_height}
          style.transform="translateX({@playhead_x}px)"
        />
      </clipPath>
      <g clip-path="url(#played)">
        for i, passenger in desk.staged.passengers {
          <Wait passenger={passenger} journey={desk.real_replay.journey(i, playback.tick)}/>
        }
        <Traces class="real" replay={desk.real_replay} until={playback.tick}/>
      </g>
      <path
        class="playhead glides"
        d="M 0 {ground_level} V {roof_height} l -5 -7 h 10 l -5 7"
        style.transform="translateX({@playhead_x}px)"
      />
      for i, passenger in desk.staged.passengers {
        <Token passenger={passenger} nudge={nudge(desk.staged, i)}/>
      }
    </svg>
  </div>
}

view Grid(columns: Int) {
  <rect
    class="stage-zone"
    x={margin}
    y={roof_height}
    width={(last_call_tick + 1) * tick_width}
    height={ground_level - roof_height}
  />
  <line class="floor-line" x2="100%" y1={roof_height} y2={roof_height}/>
  for floor in lobby..=top_floor {
    <line class="floor-line" x2="100%" y1={slab(floor)} y2={slab(floor)}/>
    <text class="label" x={margin / 2} y={eye_level(floor) + 4}>"{floor}"</text>
    for tick in 0..=last_call_tick {
      <circle class="peg" cx={tick_x(tick)} cy={eye_level(floor)} r="1.5"/>
    }
  }
  for tick in 0..columns {
    <text class="label" class.now={tick == playback.tick} x={tick_x(tick)} y={ground_level + 18}>
      "{tick}"
    </text>
  }
}

// A dotted line for as long as a passenger has stood waiting.
view Wait(passenger: Passenger, journey: Journey) {
  live until = if journey.boarding is some((tick, _)) { tick } else { playback.tick }
  live y = eye_level(passenger.trip.from)

  if @until > passenger.trip.tick {
    <line
      class="wait guest-{passenger.guest.name}"
      x1={tick_x(passenger.trip.tick)}
      x2={tick_x(@until)}
      y1={@y}
      y2={@y}
    />
  }
}

data Nudge { x: Int = 0, y: Int = 0 }

// Passengers who share a tick are fanned out across its column, and also down the cell if they
// share a floor.
fn nudge(schedule: Schedule, index: Size) -> Nudge {
  me = schedule.passengers[index]
  in_column = schedule.passengers.filter(other => other.trip.tick == me.trip.tick)
  in_cell = in_column.filter(other => other.trip.from == me.trip.from)
  Nudge { x: fan(in_column, me, 18), y: fan(in_cell, me, 26) }
}

fn fan(group: [Passenger], member: Passenger, room: Int) -> Int {
  rank = group.find(member) else panic("a passenger is in their own group")
  gap = min(room * 2 / 3, room / max(1, group.size - 1))
  gap * (2 * rank - group.size + 1) / 2
}

// A passenger at the tick and floor of their call, with an arrow to their destination.
view Token(passenger: Passenger, nudge: Nudge) {
  live trip = passenger.trip
  live start = eye_level(@trip.from) + nudge.y
  live tip = eye_level(@trip.to)
  live back = if @trip.to > @trip.from { 10 } else { -10 }

  <g
    class="token guest-{passenger.guest.name}"
    transform="translate({tick_x(@trip.tick) + nudge.x} 0)"
  >
    <line y1={@start} y2={@tip + @back}/>
    <path d="M 0 {@tip} l 5.5 {@back} h -11 Z"/>
    <circle class="body" cy={@start} r="10"/>
    <text y={@start + 4}>{passenger.guest.title.first_bytes(1)}</text>
  </g>
}
