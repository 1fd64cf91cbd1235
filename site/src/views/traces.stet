// The lines that the cars draw across the timeline or a sketch.
import ../rules/policy { CarName }
import ../rules/scene { Replay }
import ./layout { Columns, eye_level, timeline_columns }

// Each car has its own lane in a floor's row, so that neither hides the other.
table lane(car: CarName) -> Int {
  :amber => -7
  :jade  => 7
}

pub view Traces(replay: Replay, until: Size, columns: Columns = timeline_columns, ...g) {
  <g ...>
    for car in CarName.all {
      <Trace replay={replay} car={car} until={until} columns={columns}/>
    }
  </g>
}

view Trace(replay: Replay, car: CarName, until: Size, columns: Columns) {
  live cabs = List.filled_by(until + 1, tick => replay.at(tick).cab(car))
  live points = List.filled_by(
    @cabs.size,
    tick => "{columns.middle(tick)},{eye_level(@cabs[tick].floor) + lane(car)}",
  )

  <g class="trace car-{car.name}">
    <polyline points={@points.join(" ")}/>
    for tick, cab in @cabs key tick {
      if cab.is_open {
        <circle class="stop" cx={columns.middle(tick)} cy={eye_level(cab.floor) + lane(car)} r="5"/>
      }
    }
  </g>
}
