// The passengers on the timeline. A press on one starts a gesture, and then bubbles up to the
// timeline, which follows the pointer from there.
import ../rules/gesture { Cell, Grip }
import ../rules/schedule { Floor, Guest, Passenger, Schedule, lobby, top_floor }
import ../state/desk
import ../state/pointer
import ./layout { eye_level, tick_x }

pub view Tokens(hovered: Cell?) {
  if pointer.gesture is some(held) {
    if held.grip is :newcomer | :undecided {
      for floor in lobby..=top_floor if floor != held.start.floor {
        <circle
          class="option guest-{held.guest.name}"
          cx={tick_x(held.start.tick)}
          cy={eye_level(floor)}
          r="6"
        />
      }
      if held.trip() is none { <Newcomer guest={held.guest} cell={held.start}/> }
    }
  } else if hovered is some(cell) and desk.staged.free_guest() is some(guest) {
    <Newcomer class="ghostly" guest={guest} cell={cell}/>
  }
  for i, passenger in pointer.preview.passengers {
    <Token passenger={passenger} nudge={nudge(pointer.preview, i)}/>
  }
}

data Nudge { x: Int = 0, y: Int = 0 }

// Passengers who share a tick are fanned out across its column, and also down the cell if they
// share a floor.
fn nudge(schedule: Schedule, index: Size) -> Nudge {
  me = schedule.passengers[index]
  in_column = schedule.passengers.filter(other => other.trip.tick == me.trip.tick)
  in_cell = in_column.filter(other => other.trip.from == me.trip.from)
  Nudge { x: fan(in_column, me, 18), y: fan(in_cell, me, 26) }
}

fn fan(group: [Passenger], member: Passenger, room: Int) -> Int {
  rank = group.find(member) else panic("a passenger is in their own group")
  gap = min(room * 2 / 3, room / max(1, group.size - 1))
  gap * (2 * rank - group.size + 1) / 2
}

// A passenger at the tick and floor of their call, with an arrow to their destination.
view Token(passenger: Passenger, nudge: Nudge) {
  live trip = passenger.trip
  live start = eye_level(@trip.from) + nudge.y
  live tip = eye_level(@trip.to)
  live back = if @trip.to > @trip.from { 10 } else { -10 }

  fn grab(event: PointerEvent, grip: Grip, floor: Floor) {
    if event.button == 0 {
      pointer.grab(passenger.guest, grip, Cell { tick: @trip.tick, floor })
    }
  }

  <g
    class="token guest-{passenger.guest.name}"
    transform="translate({tick_x(@trip.tick) + nudge.x} 0)"
  >
    <line y1={@start} y2={@tip + @back}/>
    <g class="grip" on.pointerdown={grab(event, :arrow(@trip), @trip.to)}>
      <circle class="reach" cy={@tip + @back / 2} r="9"/>
      <path d="M 0 {@tip} l 5.5 {@back} h -11 Z"/>
    </g>
    <g class="grip" on.pointerdown={grab(event, :body(@trip), @trip.from)}>
      <Badge guest={passenger.guest} y={@start}/>
    </g>
  </g>
}

view Badge(guest: Guest, y: Int) {
  <circle class="body" cy={y} r="10"/>
  <text y={y + 4}>{guest.initial()}</text>
}

// Someone who has a place on the timeline, but no destination yet.
view Newcomer(guest: Guest, cell: Cell, ...g) {
  <g class="newcomer guest-{guest.name}" transform="translate({tick_x(cell.tick)} 0)" ...>
    <Badge guest={guest} y={eye_level(cell.floor)}/>
  </g>
}
