// The timeline in miniature: what was seen on a schedule, and what a theory expected.
import ../rules/prediction { Prediction }
import ../rules/scene { Replay }
import ../rules/schedule { Schedule, lobby, top_floor }
import ./layout { Columns, eye_level, ground_level, roof_height }
import ./traces { Traces }

const inset = 12
const pointer_height = 20
const top = roof_height - pointer_height

// The room that a floor's or a tick's number takes, either way.
const number_size = 32

pub view Sketch(
  schedule: Schedule,
  seen: Replay,
  predicted: Prediction?,
  is_numbered: Bool = false,
) {
  live until = max(seen.last_tick(), predicted?.replay.last_tick() else 0)
  live gutter = if is_numbered { number_size } else { 0 }
  live width = if is_numbered { 640 } else { 500 }

  // The ticks share the width, so that a sketch has the same shape however long its replay is.
  live columns = Columns {
    left: @gutter + inset,
    width: @width - @gutter - 2 * inset,
    count: @until + 1,
  }

  <svg class="sketch" viewBox="0 {top} {@width} {ground_level + @gutter - top}" aria-hidden="true">
    for floor in lobby..=top_floor {
      <line class="floor" x1={@gutter} x2={@width} y1={eye_level(floor)} y2={eye_level(floor)}/>
    }
    if is_numbered {
      <Numbers columns={@columns} marked={predicted?.parting?.tick}/>
    }
    if predicted?.parting is some(parted) { <Mark tick={parted.tick} columns={@columns}/> }
    if predicted?.replay is some(replay) {
      <Traces class="theory" replay={replay} until={@until} columns={@columns}/>
    }
    <Traces class="real" replay={seen} until={@until} columns={@columns}/>
    for passenger in schedule.passengers {
      trip = passenger.trip
      <g
        class="guest guest-{passenger.guest.name}"
        transform="translate({@columns.middle(trip.tick)} 0)"
      >
        <line y1={eye_level(trip.from)} y2={eye_level(trip.to)}/>
        <circle cy={eye_level(trip.from)} r="11"/>
      </g>
    }
  </svg>
}

view Numbers(columns: Columns, marked: Size?) {
  // If the ticks are too close for each to have a number, they're counted off from the marked one.
  live stride = (number_size * columns.count).ceil_div(columns.width)

  for floor in lobby..=top_floor {
    <text class="floor-number" x={number_size / 2} y={eye_level(floor)}>"{floor}"</text>
  }
  for tick in 0..columns.count if (tick - (marked else 0)) % @stride == 0 {
    <text
      class="tick-number"
      class.marked={marked == tick}
      x={columns.middle(tick)}
      y={ground_level + number_size / 2}
    >
      "{tick}"
    </text>
  }
}

// A long replay's columns are thin, so the one that's marked also has a pointer over it.
view Mark(tick: Size, columns: Columns) {
  <rect
    class="mark"
    x={columns.edge(tick)}
    y={roof_height}
    width={columns.edge(tick + 1) - columns.edge(tick)}
    height={ground_level - roof_height}
  />
  <path class="pointer" d="M {columns.middle(tick)} {roof_height} l -13 {-pointer_height} h 26 Z"/>
}
