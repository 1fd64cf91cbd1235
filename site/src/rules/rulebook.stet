// The game as the player is told it: the 21 cards, and the rules on the "How to play" sheet.
// controller.stet and building.stet are proved to follow it. It shares their types but none of
// their functions or constants, so that a slip in one of those can't change both sides.
import ./controller { Car, Rider }
import ./policy { CarName, Policy }
import ./schedule { Floor }

// "A car's stops are the floors where its passengers wait or want to get out."
pub spec fn stop_of(rider: Rider, car: CarName) -> Floor? {
  if rider.stage == :waiting(car) { return rider.trip.from }
  if rider.stage == :riding(car) { return rider.trip.to }
  none
}

spec fn floors_apart(one: Floor, other: Floor) -> Int { max(one, other) - min(one, other) }

spec fn load(riders: [Rider], car: CarName) -> Int {
  riders.count(rider => stop_of(rider, car) is not none)
}

// The "Which car" and "Tied cars" cards.
pub spec fn car_for(
  policy: Policy,
  amber: Car,
  jade: Car,
  call: Floor,
  riders: [Rider],
  last_called: CarName?,
) -> CarName {
  (from_amber, from_jade) = (floors_apart(amber.floor, call), floors_apart(jade.floor, call))
  (suits_amber, suits_jade) = match policy.dispatch {
    :closest => (from_amber < from_jade, from_jade < from_amber)
    :least_busy =>
      (load(riders, :amber) < load(riders, :jade), load(riders, :jade) < load(riders, :amber))
    :take_turns => (last_called == CarName.jade, last_called == CarName.amber)
    :zones => (call <= 3, call >= 5)
  }

  if suits_amber { :amber } else if suits_jade { :jade } else { policy.favorite }
}

spec fn is_ahead(car: Car, stop: Floor) -> Bool {
  match car.heading {
    some(:up) => stop > car.floor
    some(:down) => stop < car.floor
    none => false
  }
}

// "In choosing, a stop on its own floor always wins. Then Direction counts, then Next stop, and
// then Tied stops." It's false unless both riders are this car's.
spec fn comes_before(policy: Policy, car: Car, one: Rider, other: Rider) -> Bool {
  this = stop_of(one, car.name) else return false
  that = stop_of(other, car.name) else return false
  if this == car.floor or that == car.floor { return that != car.floor }
  if policy.momentum == :finishes and is_ahead(car, this) != is_ahead(car, that) {
    return is_ahead(car, this)
  }

  (to_this, to_that) = (floors_apart(car.floor, this), floors_apart(car.floor, that))
  match policy.priority {
    :nearest if to_this != to_that => to_this < to_that
    :farthest if to_this != to_that => to_this > to_that
    :longest_wait if one.trip.tick != other.trip.tick => one.trip.tick < other.trip.tick
    :newest if one.trip.tick != other.trip.tick => one.trip.tick > other.trip.tick
    else => if policy.stop_tie == :higher { this > that } else { this < that }
  }
}

pub spec fn is_first_in_line(policy: Policy, car: Car, riders: [Rider], rider: Rider) -> Bool {
  stop_of(rider, car.name) is not none
    and every other in riders { not comes_before(policy, car, other, rider) }
}

pub spec fn next_stop(policy: Policy, car: Car, riders: [Rider]) -> Floor? {
  stop_of(try riders.first_where(it => is_first_in_line(policy, car, riders, it)), car.name)
}

// The "On the way" cards, for a car that's bound for `target`.
pub spec fn breaks_journey(policy: Policy, car: Car, target: Floor, rider: Rider) -> Bool {
  gets_out = rider.stage == :riding(car.name) and rider.trip.to == car.floor
  gets_in = rider.stage == :waiting(car.name) and rider.trip.from == car.floor
  match policy.on_the_way {
    :anyone => gets_out or gets_in
    :same_way => gets_out or (gets_in and (rider.trip.to > car.floor) == (target > car.floor))
    :express => false
  }
}

// The "Waiting" cards. A car "doesn't go home until it has done a job".
pub spec fn waiting_floor(policy: Policy, car: Car) -> Floor {
  match policy.parking {
    :lobby if car.has_worked => 1
    :middle if car.has_worked => 4
    :ends if car.has_worked => if car.name == :amber { 1 } else { 7 }
    else => car.floor
  }
}
