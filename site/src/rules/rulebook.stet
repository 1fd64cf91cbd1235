// The game as the player is told it: the 21 cards, and the rules on the "How to play" sheet.
// controller.stet and building.stet are proved to follow it. It shares their types but none of
// their functions or constants, so that a slip in one of those can't change both sides.
import ./controller { Car, Direction, Rider }
import ./policy { CarName, Policy }
import ./scene { Cab, Place, Scene }
import ./schedule { Floor, Passenger, Schedule }

// "A car's stops are the floors where its passengers wait or want to get out."
pub spec fn stop_of(rider: Rider, car: CarName) -> Floor? {
  if rider.stage == :waiting(car) { return rider.trip.from }
  if rider.stage == :riding(car) { return rider.trip.to }
  none
}

spec fn floors_apart(one: Floor, other: Floor) -> Int { max(one, other) - min(one, other) }

spec fn load(riders: [Rider], car: CarName) -> Int {
  riders.count(rider => stop_of(rider, car) is not none)
}

// The "Which car" and "Tied cars" cards.
pub spec fn car_for(
  policy: Policy,
  amber: Car,
  jade: Car,
  call: Floor,
  riders: [Rider],
  last_called: CarName?,
) -> CarName {
  (from_amber, from_jade) = (floors_apart(amber.floor, call), floors_apart(jade.floor, call))
  (suits_amber, suits_jade) = match policy.dispatch {
    :closest => (from_amber < from_jade, from_jade < from_amber)
    :least_busy =>
      (load(riders, :amber) < load(riders, :jade), load(riders, :jade) < load(riders, :amber))
    :take_turns => (last_called == CarName.jade, last_called == CarName.amber)
    :zones => (call <= 3, call >= 5)
  }

  if suits_amber { :amber } else if suits_jade { :jade } else { policy.favorite }
}

spec fn is_ahead(car: Car, stop: Floor) -> Bool {
  match car.heading {
    some(:up) => stop > car.floor
    some(:down) => stop < car.floor
    none => false
  }
}

// "In choosing, a stop on its own floor always wins. Then Direction counts, then Next stop, and
// then Tied stops." It's false unless both riders are this car's.
spec fn comes_before(policy: Policy, car: Car, one: Rider, other: Rider) -> Bool {
  this = stop_of(one, car.name) else return false
  that = stop_of(other, car.name) else return false
  if this == car.floor or that == car.floor { return that != car.floor }
  if policy.momentum == :finishes and is_ahead(car, this) != is_ahead(car, that) {
    return is_ahead(car, this)
  }

  (to_this, to_that) = (floors_apart(car.floor, this), floors_apart(car.floor, that))
  match policy.priority {
    :nearest if to_this != to_that => to_this < to_that
    :farthest if to_this != to_that => to_this > to_that
    :longest_wait if one.trip.tick != other.trip.tick => one.trip.tick < other.trip.tick
    :newest if one.trip.tick != other.trip.tick => one.trip.tick > other.trip.tick
    else => if policy.stop_tie == :higher { this > that } else { this < that }
  }
}

pub spec fn is_first_in_line(policy: Policy, car: Car, riders: [Rider], rider: Rider) -> Bool {
  stop_of(rider, car.name) is not none
    and every other in riders { not comes_before(policy, car, other, rider) }
}

pub spec fn next_stop(policy: Policy, car: Car, riders: [Rider]) -> Floor? {
  stop_of(try riders.first_where(it => is_first_in_line(policy, car, riders, it)), car.name)
}

// The "On the way" cards, for a car that's bound for `target`.
pub spec fn breaks_journey(policy: Policy, car: Car, target: Floor, rider: Rider) -> Bool {
  gets_out = rider.stage == :riding(car.name) and rider.trip.to == car.floor
  gets_in = rider.stage == :waiting(car.name) and rider.trip.from == car.floor
  match policy.on_the_way {
    :anyone => gets_out or gets_in
    :same_way => gets_out or (gets_in and (rider.trip.to > car.floor) == (target > car.floor))
    :express => false
  }
}

// The "Waiting" cards. A car "doesn't go home until it has done a job".
pub spec fn waiting_floor(policy: Policy, car: Car) -> Floor {
  match policy.parking {
    :lobby if car.has_worked => 1
    :middle if car.has_worked => 4
    :ends if car.has_worked => if car.name == :amber { 1 } else { 7 }
    else => car.floor
  }
}

// The building at one tick, with all that the cars have in mind.
pub spec data World { amber: Car, jade: Car, riders: List<Rider>, last_called: CarName? }

// A car "chooses one, and keeps to it until its doors next open."
spec fn bound_for(policy: Policy, car: Car, riders: [Rider]) -> Floor? {
  if car.target is none { next_stop(policy, car, riders) } else { car.target }
}

spec fn toward(from: Floor, to: Floor) -> Floor { to.clamp(from - 1, from + 1) }

// "In one tick, a car moves one floor, opens its doors or stands still."
pub spec fn moved(policy: Policy, car: Car, riders: [Rider]) -> Car {
  target = bound_for(policy, car, riders) else {
    // "A car with no stops forgets its direction." Nothing else makes it forget, not even a stop.
    floor = toward(car.floor, waiting_floor(policy, car))
    return Car { ..car, floor, is_open: false, heading: none }
  }

  if car.floor == target or any rider in riders { breaks_journey(policy, car, target, rider) } {
    return Car { ..car, is_open: true, target: none, has_worked: true }
  }

  heading: Direction = if target > car.floor { :up } else { :down }
  Car { ..car, floor: toward(car.floor, target), is_open: false, target, heading }
}

// "Open doors let all of that car's passengers in or out on that floor."
spec fn served(rider: Rider, car: Car) -> Rider {
  if not car.is_open or stop_of(rider, car.name) != car.floor { return rider }
  Rider { ..rider, stage: if rider.stage is :riding(_) { :delivered } else { :riding(car.name) } }
}

pub spec fn all_served(riders: [Rider], car: Car) -> [Rider] {
  riders.map(rider => served(rider, car))
}

// "Each call is given to one car straight away. Calls in the same tick are given out in
// alphabetical order." This gives out those of the first `count` riders.
pub spec fn called(policy: Policy, world: World, tick: Int, count: Int) -> World {
  require 0 <= count <= world.riders.size
  claim result.riders.size == world.riders.size
  claim result.amber == world.amber and result.jade == world.jade

  if count == 0 { return world }
  var next = called(policy, world, tick, count - 1)
  rider = next.riders[count - 1]
  if rider.trip.tick != tick { return next }
  car = car_for(policy, next.amber, next.jade, rider.trip.from, next.riders, next.last_called)
  next.riders[count - 1] = Rider { ..rider, stage: :waiting(car) }
  next.last_called = car
  next
}

// Every field is spelled out, since the types' defaults belong to the controller.
spec fn unused_car(name: CarName, floor: Floor) -> Car {
  Car { name, floor, is_open: false, target: none, heading: none, has_worked: false }
}

pub spec fn first_world(policy: Policy, passengers: [Passenger]) -> World {
  empty = World {
    amber: unused_car(:amber, 2),
    jade: unused_car(:jade, 6),
    riders: passengers.map(passenger => Rider { trip: passenger.trip, stage: :expected }),
    last_called: none,
  }

  called(policy, empty, 0, passengers.size)
}

// The cars move before the tick's calls are given out.
pub spec fn next_world(policy: Policy, before: World, tick: Int) -> World {
  amber = moved(policy, before.amber, before.riders)
  after_amber = all_served(before.riders, amber)
  jade = moved(policy, before.jade, after_amber)
  riders = all_served(after_amber, jade)
  called(policy, World { ..before, amber, jade, riders }, tick, riders.size)
}

// The rules never stop, so there's a world for every tick, however long after the last passenger.
pub spec fn world_at(policy: Policy, passengers: [Passenger], tick: Int) -> World {
  if tick <= 0 { return first_world(policy, passengers) }
  next_world(policy, world_at(policy, passengers, tick - 1), tick)
}

// All that can be seen through the glass.
spec data Sight { amber: Cab, jade: Cab, places: List<Place> }

spec fn sight(world: World) -> Sight {
  Sight {
    amber: Cab { floor: world.amber.floor, is_open: world.amber.is_open },
    jade: Cab { floor: world.jade.floor, is_open: world.jade.is_open },
    places: world.riders.map(rider => match rider.stage {
      :expected => Place.absent
      :waiting(_) => Place.waiting
      :riding(car) => Place.riding(car)
      :delivered => Place.delivered
    }),
  }
}

pub spec fn shows(scene: Scene, world: World) -> Bool {
  sight(world) == Sight { amber: scene.amber, jade: scene.jade, places: scene.places }
}

pub spec fn look_alike(one: Policy, other: Policy, schedule: Schedule, tick: Int) -> Bool {
  passengers = schedule.passengers
  sight(world_at(one, passengers, tick)) == sight(world_at(other, passengers, tick))
}

pub spec fn floors_differ(one: Policy, other: Policy, schedule: Schedule, tick: Int) -> Bool {
  ours = sight(world_at(one, schedule.passengers, tick))
  theirs = sight(world_at(other, schedule.passengers, tick))
  ours.amber.floor != theirs.amber.floor or ours.jade.floor != theirs.jade.floor
}

// With nobody staged, no habit shows.
pub proof fn needs_a_passenger(one: Policy, other: Policy, schedule: Schedule, tick: Size) {
  claim schedule.size() > 0 or look_alike(one, other, schedule, tick)

  if schedule.size() == 0 {
    stays_empty(one, schedule.passengers, tick)

    // Both stay as the plainest policy began.
    stays_empty(other, schedule.passengers, tick)
  }
}

proof fn stays_empty(policy: Policy, passengers: [Passenger], tick: Int) {
  require passengers.size == 0
  claim world_at(policy, passengers, tick) == first_world(Policy {}, passengers)

  if tick > 0 { stays_empty(policy, passengers, tick - 1) }
}
