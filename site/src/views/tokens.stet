// Draws the passengers on the timeline, and anyone who is being placed there.
import ../rules/gesture { Cell }
import ../rules/schedule { Guest, Passenger, lobby, top_floor }
import ../state/desk
import ./handles { Arrow, Handle, arrowhead_width }
import ./layout { eye_level, tick_x }
import ./pointer

pub view Tokens() {
  if pointer.gesture is some(held) {
    if held.grip is :newcomer | :undecided {
      for floor in lobby..=top_floor if floor != held.start.floor {
        <circle
          class="option guest-{held.guest.name}"
          cx={tick_x(held.start.tick)}
          cy={eye_level(floor)}
          r="6"
        />
      }
      if held.trip() is none { <Newcomer guest={held.guest} cell={held.start}/> }
    }
  } else if pointer.hovered is some(cell) and desk.staged.free_guest() is some(guest) {
    <Newcomer class="ghostly" guest={guest} cell={cell}/>
  }
  <g class="tokens" on.pointermove={pointer.aim(event)}>
    for passenger in pointer.preview.passengers {
      <Token
        passenger={passenger}
        arrow={handles.arrow_of(pointer.preview, passenger)}
        aimed={pointer.aimed}
        on.pointerdown={pointer.press(event, :passenger)}
      />
    }
  </g>
}

// A passenger at the tick and floor of their call, with an arrow to their destination.
view Token(passenger: Passenger, arrow: Arrow, aimed: Handle?, ...g) {
  <g class="token guest-{passenger.guest.name}" transform="translate({arrow.x} 0)" ...>
    <line y1={arrow.start} y2={arrow.tip + arrow.back}/>
    <g class="handle" class.aimed={aimed == Handle { passenger, part: :arrowhead }}>
      <circle class="reach" cy={arrow.tip + arrow.back / 2} r="9"/>
      <path d="M 0 {arrow.tip} l {arrowhead_width / 2.0} {arrow.back} h {-arrowhead_width} Z"/>
    </g>
    <g class="handle" class.aimed={aimed == Handle { passenger, part: :badge }}>
      <Badge guest={passenger.guest} y={arrow.start}/>
    </g>
  </g>
}

view Badge(guest: Guest, y: Int) {
  <circle class="disc" cy={y} r={handles.badge_radius} stroke-width={handles.badge_outline}/>
  <text y={y + 4}>{guest.initial()}</text>
}

// Someone who has a place on the timeline, but no destination yet.
view Newcomer(guest: Guest, cell: Cell, ...g) {
  <g class="newcomer guest-{guest.name}" transform="translate({tick_x(cell.tick)} 0)" ...>
    <Badge guest={guest} y={eye_level(cell.floor)}/>
  </g>
}
