// Where each passenger stands in a tower.
import ../rules/policy { CarName }
import ../rules/scene { Place, Scene }
import ../rules/schedule { Floor, Schedule }
import ./layout { slab }

const queue_front = 86
const exit_x = 210
const figure_width = 12

// The exit has room for three abreast, and any more stand on a ledge above them.
const abreast = 3
const ledge_height = 23

pub table shaft_x(car: CarName) -> Int {
  :amber => 122
  :jade  => 174
}

// Where there are two tiers, the figures in both are drawn short.
pub type Tier = only | lower | upper

pub data Spot { x: Int, y: Int, tier: Tier = :only }

// People queue in the hall, share the width of a car, and leave by the far side.
pub fn spot(schedule: Schedule, scene: Scene, index: Size) -> Spot {
  require index < schedule.size() and scene.places.size == schedule.size()
  spec journey = schedule.passengers[index].trip
  claim never panics

  // However crowded it gets, each stays on their own floor, and in the part that says where they
  // are.
  claim match scene.places[index] {
    :absent | :waiting => 20 <= result.x <= 86 and result.y == slab(journey.from)
    :riding(car) =>
      -16 <= result.x - shaft_x(car) <= 16 and result.y == slab(scene.cab(car).floor) - 1
    :delivered => 210 <= result.x <= 234
      and result.y == slab(journey.to) - if result.tier == :upper { 23 } else { 0 }
  }

  trip = schedule.passengers[index].trip
  place = scene.places[index]
  rooms = rooms_of(schedule, scene)
  company = rooms.count(room => room == rooms[index])
  rank = rooms[..index].count(room => room == rooms[index])
  match place {
    :absent => Spot { x: 20, y: slab(trip.from) }
    :waiting => Spot { x: queue_front - 13 * rank, y: slab(trip.from) }
    :riding(car) => {
      gap = min(14, 32 / max(1, company - 1))

      prove rank < company <= 6

      // The gaps shrink as a car fills, so its passengers always fit.
      prove -32 <= gap * (2 * rank - company + 1) <= 32
      x = shaft_x(car) + gap * (2 * rank - company + 1) / 2
      Spot { x, y: slab(scene.cab(car).floor) - 1 }
    }
    :delivered => {
      tier: Tier = if company <= abreast { :only } else if rank < abreast { :lower } else { :upper }

      y = slab(trip.to) - if tier == :upper { ledge_height } else { 0 }
      Spot { x: exit_x + figure_width * (rank % abreast), y, tier }
    }
  }
}

// Each passenger's hall, car or exit, which they share with all who have the same.
fn rooms_of(schedule: Schedule, scene: Scene) -> List<(Place, Floor)> {
  require scene.places.size == schedule.size()
  claim result.size == schedule.size()

  List.filled_by(schedule.size(), i => {
    floor = match scene.places[i] {
      :absent | :waiting => schedule.passengers[i].trip.from
      :riding(car) => scene.cab(car).floor
      :delivered => schedule.passengers[i].trip.to
    }

    (scene.places[i], floor)
  })
}

// Nobody who has been delivered stands in front of another who has. A figure is 12 wide, and 28
// high, or 23 if it's drawn short.
pub proof fn the_delivered_stand_apart(
  schedule: Schedule,
  scene: Scene,
  first: Size,
  second: Size,
) {
  require first < second < schedule.size() and scene.places.size == schedule.size()
  require scene.places[first] == :delivered and scene.places[second] == :delivered

  spec one = spot(schedule, scene, first)
  spec other = spot(schedule, scene, second)
  spec lower = if one.y > other.y { one } else { other }
  claim (one.x - other.x).abs() >= 12
    or (one.y - other.y).abs() >= if lower.tier == :only { 28 } else { 23 }

  // Those who share an exit have different ranks in it.
  spec rooms = rooms_of(schedule, scene)
  spec shared = rooms[first]
  if rooms[second] == shared {
    prove rooms[..first].count(room => room == shared)
      < rooms[..second].count(room => room == shared)
      < rooms.count(room => room == shared)
      <= 6
  }
}

// If two towers disagree about a passenger who has turned up, the two figures, which are 12 wide,
// stand well apart.
pub proof fn other_places_are_drawn_apart(
  schedule: Schedule,
  one: Scene,
  other: Scene,
  index: Size,
) {
  require index < schedule.size()
    and one.places.size == schedule.size()
    and other.places.size == schedule.size()
  require one.places[index] != :absent and other.places[index] != :absent
  claim one.places[index] == other.places[index]
    or (spot(schedule, one, index).x - spot(schedule, other, index).x).abs() >= 20
}
