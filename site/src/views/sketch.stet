// The timeline in miniature: what was seen on a schedule, and what a theory expected.
import ../rules/scene { Replay }
import ../rules/schedule { Schedule, lobby, top_floor }
import ./layout { eye_level, ground_level, roof_height, tick_x }
import ./traces { Traces }

pub view Sketch(schedule: Schedule, seen: Replay, expected: Replay?) {
  live until = max(seen.last_tick(), expected?.last_tick() else 0)
  live width = tick_x(@until + 1)

  <svg
    class="sketch"
    viewBox="0 {roof_height} {@width} {ground_level - roof_height}"
    aria-hidden="true"
  >
    // The floors run on past the drawing, to fill a box of any shape.
    for floor in lobby..=top_floor {
      <line
        class="floor"
        x1="-1000"
        x2={@width + 1000}
        y1={eye_level(floor)}
        y2={eye_level(floor)}
      />
    }
    if expected is some(replay) { <Traces class="theory" replay={replay} until={@until}/> }
    <Traces class="real" replay={seen} until={@until}/>
    for passenger in schedule.passengers {
      trip = passenger.trip
      <g class="guest guest-{passenger.guest.name}" transform="translate({tick_x(trip.tick)} 0)">
        <line y1={eye_level(trip.from)} y2={eye_level(trip.to)}/>
        <circle cy={eye_level(trip.from)} r="13"/>
      </g>
    }
  </svg>
}
