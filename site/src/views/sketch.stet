// The timeline in miniature: what was seen on a schedule, and what a theory expected.
import ../rules/narration { Parting }
import ../rules/scene { Replay }
import ../rules/schedule { Schedule, lobby, top_floor }
import ./layout { Columns, eye_level, ground_level, roof_height }
import ./traces { Traces }

const width = 500
const inset = 12
const pointer_height = 20
const top = roof_height - pointer_height

pub view Sketch(schedule: Schedule, seen: Replay, expected: Replay?, parting: Parting?) {
  live until = max(seen.last_tick(), expected?.last_tick() else 0)

  // The ticks share the width, so that a sketch has the same shape however long its replay is.
  live columns = Columns { left: inset, width: width - 2 * inset, count: @until + 1 }

  <svg
    class="sketch"
    viewBox="0 {top} {width} {ground_level - top}"
    aria-hidden="true"
  >
    for floor in lobby..=top_floor {
      <line class="floor" x2={width} y1={eye_level(floor)} y2={eye_level(floor)}/>
    }
    if parting is some(parted) { <Mark tick={parted.tick} columns={@columns}/> }
    if expected is some(replay) {
      <Traces class="theory" replay={replay} until={@until} columns={@columns}/>
    }
    <Traces class="real" replay={seen} until={@until} columns={@columns}/>
    for passenger in schedule.passengers {
      trip = passenger.trip
      <g class="guest guest-{passenger.guest.name}" transform="translate({@columns.middle(trip.tick)} 0)">
        <line y1={eye_level(trip.from)} y2={eye_level(trip.to)}/>
        <circle cy={eye_level(trip.from)} r="11"/>
      </g>
    }
  </svg>
}

// A long replay's columns are thin, so the one that's marked also has a pointer over it.
view Mark(tick: Size, columns: Columns) {
  <rect
    class="mark"
    x={columns.edge(tick)}
    y={roof_height}
    width={columns.edge(tick + 1) - columns.edge(tick)}
    height={ground_level - roof_height}
  />
  <path class="pointer" d="M {columns.middle(tick)} {roof_height} l -13 {-pointer_height} h 26 Z"/>
}
