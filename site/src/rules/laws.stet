// What every replay has to look like from outside, whatever the policy. building.stet proves it.
import ./scene { Cab, Place, Scene }
import ./schedule { Passenger, Trip }

// Every replay is over by this tick, with everyone delivered.
pub const deadline = 115

// A car moves by at most one whole floor in a tick, and never into open doors.
pub spec fn is_lawful_move(before: Cab, after: Cab) -> Bool {
  -1 <= after.floor - before.floor <= 1 and (not after.is_open or after.floor == before.floor)
}

// A passenger gets in through open doors on their own floor, and out of the same car through open
// doors at their destination. So nobody counts as delivered without having made their trip.
pub spec fn is_lawful_change(trip: Trip, before: Place, after: Place, scene: Scene) -> Bool {
  match (before, after) {
    (:absent, :waiting) => true
    (:waiting, :riding(car)) => scene.cab(car).is_open and scene.cab(car).floor == trip.from
    (:riding(car), :delivered) => scene.cab(car).is_open and scene.cab(car).floor == trip.to
    else => before == after
  }
}

pub spec fn follows(passengers: [Passenger], before: Scene, after: Scene) -> Bool {
  is_lawful_move(before.amber, after.amber)
    and is_lawful_move(before.jade, after.jade)
    and before.places.size == passengers.size
    and after.places.size == passengers.size
    and every i in 0..passengers.size {
      is_lawful_change(passengers[i].trip, before.places[i], after.places[i], after)
    }
}

// Each passenger turns up at exactly the tick that they were staged for.
pub spec fn is_on_time(passengers: [Passenger], tick: Int, scene: Scene) -> Bool {
  scene.places.size == passengers.size and every i in 0..passengers.size {
    (scene.places[i] == :absent) == (tick < passengers[i].trip.tick)
  }
}
