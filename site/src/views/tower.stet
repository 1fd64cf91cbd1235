// A cutaway of the building at one tick. Things are placed by CSS transforms, so that they glide
// from one whole tick to the next.
import ../rules/narration
import ../rules/policy { CarName }
import ../rules/scene { Cab, Place, Scene }
import ../rules/schedule { Passenger, Schedule, lobby, top_floor }
import ./layout { floor_height, ground_level, picture_height, roof_height, slab }
import ./spots { Spot, shaft_x, spot }

const width = 244
const shaft_width = 48

pub view Tower(title: Str, schedule: Schedule, scene: Scene) {
  <svg
    class="tower"
    viewBox="0 0 {width} {picture_height}"
    role="img"
    aria-label="{title}. {narration.describe(schedule, scene)}"
  >
    <Masonry/>
    for car in CarName.all {
      <Shaft car={car} cab={scene.cab(car)}/>
    }
    for i, passenger in schedule.passengers {
      <Figure passenger={passenger} place={scene.places[i]} spot={spot(schedule, scene, i)}/>
    }
    for car in CarName.all {
      <Doors car={car} cab={scene.cab(car)}/>
    }
  </svg>
}

pub view EmptyTower() {
  <svg class="tower" viewBox="0 0 {width} {picture_height}" aria-hidden="true"><Masonry/></svg>
}

view Masonry() {
  <path
    class="wall"
    d="M 2 {ground_level} V {roof_height} H 40 V 28 H 88 V 6 H 208 V 28 H 222 V {roof_height} H {width - 2} V {ground_level} Z"
  />
  <path
    class="trim"
    d="M 50 {roof_height} V 18 M 58 {roof_height} V 10 M 66 {roof_height} V 2 M 74 {roof_height} V 14"
  />
  for floor in lobby..=top_floor {
    <path
      class="lamplight"
      d="M 56 {slab(floor) - floor_height + 5} l -30 {floor_height - 5} h 60 Z"
    />
    <path class="trim" d="M 52 {slab(floor) - floor_height + 5} h 8 m -4 0 v -5"/>
    <rect class="slab" x="0" y={slab(floor) - 1} width={width} height="3"/>
    <text class="floor-number" x="13" y={slab(floor) - 30}>"{floor}"</text>
  }
}

view Shaft(car: CarName, cab: Cab) {
  <g class="car-{car.name}" transform="translate({shaft_x(car)} 0)">
    <rect
      class="shaft"
      x={-shaft_width / 2}
      y={roof_height}
      width={shaft_width}
      height={ground_level - roof_height}
    />
    <line class="cable" y1={roof_height} y2={ground_level}/>
    <circle class="dial" cy="23" r="12"/>
    <text class="dial-number" y="28">"{cab.floor}"</text>
    <text class="car-name" y={ground_level + 18}>{car.title}</text>
    <g
      class="cab glides"
      class.open={cab.is_open}
      style.transform="translateY({slab(cab.floor)}px)"
    >
      <rect class="cabin" x="-22" y="-43" width="44" height="42" rx="4"/>
      <path class="fittings" d="M -22 -42 q 22 -11 44 0 Z M -23 -2 h 46 v 4 h -46 Z"/>
    </g>
  </g>
}

// The doors are drawn after the passengers, who are seen through them.
view Doors(car: CarName, cab: Cab) {
  <g
    class="doors glides car-{car.name}"
    class.open={cab.is_open}
    style.transform="translate({shaft_x(car)}px, {slab(cab.floor)}px)"
  >
    <rect class="door left" x="-21" y="-41" width="21" height="39"/>
    <rect class="door right" x="0" y="-41" width="21" height="39"/>
  </g>
}

// A passenger wears their initial, and has their destination over their head until they reach it.
view Figure(passenger: Passenger, place: Place, spot: Spot) {
  live torso = if spot.tier == :only { 12 } else { 7 }

  <g
    class="figure glides guest-{passenger.guest.name}"
    class.absent={place == :absent}
    class.delivered={place == :delivered}
    style.transform="translate({spot.x}px, {spot.y}px)"
  >
    if spot.tier == :upper { <rect class="ledge" x="-7" y="-1" width="14" height="1.5"/> }
    <circle cy={-11 - @torso} r="4.2"/>
    <path d="M -6 -1 v {-@torso} a 5 5 0 0 1 5 -5 h 2 a 5 5 0 0 1 5 5 v {@torso} Z"/>
    <text class="initial" y={if spot.tier == :only { -5 } else { -3 }}>
      {passenger.guest.initial()}
    </text>
    <text class="destination" y="-30">"{passenger.trip.to}"</text>
  </g>
}
