part of building

// The measures behind the proof that nobody waits forever. It doesn't matter which stop a policy
// chooses, so long as the car keeps to its choice: every tick, a busy car either gets a floor
// nearer to a real passenger's stop, or opens and serves someone.

spec fn has_real_target(car: Car, riders: [Rider]) -> Bool {
  car.target is none or any rider in riders { rider.stop_for(car.name) == car.target }
}

spec fn Building.is_playing(self, passengers: [Passenger]) -> Bool {
  @riders.size == passengers.size and every i, rider in @riders { rider.trip == passengers[i].trip }
}

spec fn Building.has_taken_calls(self) -> Bool {
  every rider in @riders { (rider.stage is :expected) == (@tick < rider.trip.tick) }
}

spec fn is_called(before: Rider, after: Rider, tick: Int) -> Bool {
  if before.stage is :expected and before.trip.tick <= tick {
    after.trip == before.trip and after.stage is :waiting(_)
  } else {
    after == before
  }
}

spec fn stops_left(rider: Rider) -> Int {
  match rider.stage {
    :expected | :waiting(_) => 2
    :riding(_) => 1
    :delivered => 0
  }
}

// A car that hasn't chosen its stop may have the whole height of the building to go.
spec fn floors_to_go(car: Car) -> Int {
  if car.target is some(target) { distance(car.floor, target) } else { 6 }
}

// Each stop takes at most six floors and a tick with the doors open.
spec fn effort(car: Car, riders: [Rider]) -> Int { 7 * riders.sum(stops_left) + floors_to_go(car) }

spec fn ticks_to_park(policy: Policy, car: Car) -> Int {
  distance(car.floor, controller.home(policy, car)) + if car.is_open { 1 } else { 0 }
}

// An upper bound, which falls with every tick.
spec fn Building.ticks_left(self, policy: Policy) -> Int {
  if @riders.all(rider => rider.stage is :delivered) {
    max(ticks_to_park(policy, @amber), ticks_to_park(policy, @jade))
  } else {
    max(0, last_call_tick - @tick) + effort(@amber, @riders) + floors_to_go(@jade) + 8
  }
}
