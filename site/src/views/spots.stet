// Where each passenger stands in a tower.
import ../rules/policy { CarName }
import ../rules/scene { Scene }
import ../rules/schedule { Schedule }
import ./layout { slab }

const queue_front = 86
const exit_x = 210

pub table shaft_x(car: CarName) -> Int {
  :amber => 122
  :jade  => 174
}

pub data Spot { x: Int, y: Int }

// People queue in the hall, share the width of a car, and leave by the far side.
pub fn spot(schedule: Schedule, scene: Scene, index: Size) -> Spot {
  require index < schedule.size() and scene.places.size == schedule.size()
  spec journey = schedule.passengers[index].trip
  claim never panics

  // However crowded it gets, each stays on their own floor, and in the part that says where they
  // are.
  claim match scene.places[index] {
    :absent | :waiting => 20 <= result.x <= 86 and result.y == slab(journey.from)
    :riding(car) =>
      -16 <= result.x - shaft_x(car) <= 16 and result.y == slab(scene.cab(car).floor) - 1
    :delivered => 210 <= result.x <= 226 and result.y == slab(journey.to)
  }

  trip = schedule.passengers[index].trip
  place = scene.places[index]
  company = List.filled_by(schedule.size(), i => i).filter(i => {
    other = schedule.passengers[i].trip
    scene.places[i] == place and match place {
      :absent | :waiting => other.from == trip.from
      :riding(_) => true
      :delivered => other.to == trip.to
    }
  })

  rank = company.count(i => i < index)
  match place {
    :absent => Spot { x: 20, y: slab(trip.from) }
    :waiting => Spot { x: queue_front - 13 * rank, y: slab(trip.from) }
    :riding(car) => {
      gap = min(14, 32 / max(1, company.size - 1))

      prove rank < company.size <= 6

      // The gaps shrink as a car fills, so its passengers always fit.
      prove -32 <= gap * (2 * rank - company.size + 1) <= 32 by { cases company.size }
      x = shaft_x(car) + gap * (2 * rank - company.size + 1) / 2
      Spot { x, y: slab(scene.cab(car).floor) - 1 }
    }
    :delivered => Spot {
      x: exit_x + rank * min(13, 16 / max(1, company.size - 1)),
      y: slab(trip.to),
    }
  }
}

// If two towers disagree about a passenger who has turned up, the two figures, which are 12 wide,
// stand well apart.
pub proof fn other_places_are_drawn_apart(
  schedule: Schedule,
  one: Scene,
  other: Scene,
  index: Size,
) {
  require index < schedule.size()
    and one.places.size == schedule.size()
    and other.places.size == schedule.size()
  require one.places[index] != :absent and other.places[index] != :absent
  claim one.places[index] == other.places[index]
    or (spot(schedule, one, index).x - spot(schedule, other, index).x).abs() >= 20
}
