// The controller's decisions, each of which follows the habits of a policy. They only choose.
// building.stet carries out what they choose, and sees to it that everyone gets served.
import ./policy { CarName, Policy }
import ./rulebook
import ./schedule { Floor, Trip, lobby, middle_floor, top_floor }

pub type Direction = up | down

// Where a passenger is, and which car has been given their call.
pub type Stage = expected | waiting(CarName) | riding(CarName) | delivered

pub data Rider { trip: Trip, stage: Stage = :expected }

pub data Car {
  name: CarName,
  floor: Floor,
  is_open: Bool = false,
  // The stop that the car has chosen. It keeps to this until its doors next open.
  target: Floor? = none,
  // The way that it last moved for a passenger. It forgets this once it has nothing to do.
  heading: Direction? = none,
  has_worked: Bool = false,
}

pub fn direction(from: Floor, to: Floor) -> Direction {
  if to > from { :up } else { :down }
}

pub fn distance(from: Floor, to: Floor) -> Int { (to - from).abs() }

// The floor on which this car next has to open for the rider, if they're its passenger.
pub fn Rider.stop_for(self, car: CarName) -> Floor? {
  match @stage {
    :waiting(given) if given == car => @trip.from
    :riding(given) if given == car => @trip.to
    else => none
  }
}

// How unwilling a car is to take a call. `last_called` is the car that took the one before.
fn reluctance(
  policy: Policy,
  car: Car,
  call: Floor,
  riders: [Rider],
  last_called: CarName?,
) -> Int {
  match policy.dispatch {
    :closest => distance(car.floor, call)
    :least_busy => riders.count(rider => rider.stop_for(car.name) is not none)
    :take_turns => if last_called == car.name { 1 } else { 0 }
    :zones => distance(own_end(car.name), call)
  }
}

pub fn choose_car(
  policy: Policy,
  amber: Car,
  jade: Car,
  call: Floor,
  riders: [Rider],
  last_called: CarName?,
) -> CarName {
  proved require amber.name == :amber and jade.name == :jade
  claim result == rulebook.car_for(policy, amber, jade, call, riders, last_called)

  for_amber = reluctance(policy, amber, call, riders, last_called)
  for_jade = reluctance(policy, jade, call, riders, last_called)
  if for_amber == for_jade {
    policy.favorite
  } else if for_amber < for_jade {
    :amber
  } else {
    :jade
  }
}

// A car goes to the stop with the least rank. Someone on its own floor comes first, and after that
// the habits count in order: direction, then priority, then the tie.
fn rank(policy: Policy, car: Car, trip: Trip, stop: Floor) -> (Bool, Bool, Int, Int) {
  is_behind = car.heading is some(heading) and direction(car.floor, stop) != heading
  urgency = match policy.priority {
    :nearest => distance(car.floor, stop)
    :farthest => -distance(car.floor, stop)
    :longest_wait => trip.tick
    :newest => -trip.tick
  }

  tie = if policy.stop_tie == :higher { -stop } else { stop }
  (stop != car.floor, policy.momentum == :finishes and is_behind, urgency, tie)
}

pub fn choose_stop(policy: Policy, car: Car, riders: [Rider]) -> Floor? {
  claim result == rulebook.next_stop(policy, car, riders)

  // A car with passengers always sets out for one of them, whatever its habits.
  claim match result {
    some(stop) => any rider in riders { rider.stop_for(car.name) == stop }
    none => every rider in riders { rider.stop_for(car.name) is none }
  }

  var best: Floor? = none, best_rank = (true, true, 0, 0)
  for at, rider in riders {
    invariant match best {
      some(floor) => any chosen in riders[..at] {
        chosen.stop_for(car.name) == floor and best_rank == rank(policy, car, chosen.trip, floor)
      }
      none => true
    }

    invariant every other in riders[..at] {
      if other.stop_for(car.name) is some(floor) {
        best is not none and best_rank <= rank(policy, car, other.trip, floor)
      }
    }

    stop = rider.stop_for(car.name) else continue
    stop_rank = rank(policy, car, rider.trip, stop)
    if best is none or stop_rank < best_rank { (best, best_rank) = (some(stop), stop_rank) }
  }

  best
}

// Whether a car that's bound for `target` breaks its journey on the floor that it has reached.
pub fn stops_on_the_way(policy: Policy, car: Car, target: Floor, rider: Rider) -> Bool {
  claim result == rulebook.breaks_journey(policy, car, target, rider)

  if rider.stop_for(car.name) != car.floor { return false }
  match policy.on_the_way {
    :anyone => true
    :same_way => rider.stage is :riding(_)
      or direction(rider.trip.from, rider.trip.to) == direction(car.floor, target)
    :express => false
  }
}

// Where a car with nothing to do wants to wait. It stays where it began until its first job.
pub fn home(policy: Policy, car: Car) -> Floor {
  claim result == rulebook.waiting_floor(policy, car)

  if not car.has_worked { return car.floor }
  match policy.parking {
    :stays => car.floor
    :lobby => lobby
    :middle => middle_floor
    :ends => own_end(car.name)
  }
}

table own_end(car: CarName) -> Floor {
  :amber => lobby
  :jade  => top_floor
}
